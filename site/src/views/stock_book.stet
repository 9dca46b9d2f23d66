// Every line's record and settings in one table, for a shop that has outgrown the clipboard.
import fields
import extra/data_table { column }
import ../play
import ../rules/books { LineBook }
import ../rules/line { Level, Round, max_level }
import ../rules/products { Product }
import ./clipboard { RoundPicker }

pub data Row {
  product: Product,
  line: Text,
  recorded: Int,
  sold: Int,
  quiet: Int,
  level: Level,
  round: Round,
}

pub Row is fields.Fields

fn row_of(line: LineBook) -> Row {
  Row {
    product: line.product,
    line: line.product.label,
    recorded: line.recorded,
    sold: line.entries.sum(entry => entry.rung_up),
    quiet: line.quiet_days,
    level: line.level,
    round: line.round,
  }
}

pub view StockBook() {
  live columns = [
    column("line", "Line", width: 140),
    column("recorded", "Stock", width: 85),
    column("sold", "Sold", width: 80),
    column("quiet", "Quiet days", width: 135),
    column("level", "Reorder at", sortable: false, width: 115),
    column("round", "Counting round", sortable: false, width: 250),
  ]
  live table =
    data_table.table(play.books.lines.map(row_of), row => row.line, @columns, is_paged: false)

  <data_table.Table table={@table} label="Stock book" empty="Nothing is on sale.">
    view cell(row, field) {
      match field {
        "level" => <LevelField product={row.product} level={row.level}/>
        "round" => <RoundPicker
          label="Round for {row.line}"
          product={row.product}
          round={row.round}
        />
        else => "{@table.cell_text(row, field)}"
      }
    }
  </data_table.Table>
}

view LevelField(product: Product, level: Level) {
  <input
    type="number"
    aria-label="Level for {product.label}"
    min="0"
    max={max_level}
    value={level}
    on.change={play.decide(:set_level(product, value))}
  />
}

pub view RoundForAll() {
  live rounds = play.books.lines.map(line => line.round)
  live shared = Round.all.first_where(round => @rounds.all(other => other == round))

  fn set_all(chosen: Round?) {
    round = chosen else return
    for product in play.books.lines.map(line => line.product) {
      play.decide(:set_round(product, round))
    }
  }

  <label class="round-for-all">
    "Count every line"
    <select value={@shared} on.change={set_all(value)}>
      <option value="" disabled>"Mixed"</option>
      for round in Round.all { <option value={round.name}>{round.label}</option> }
    </select>
  </label>
}
