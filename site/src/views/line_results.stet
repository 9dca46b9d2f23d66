// A table of what each line sold, missed and cost to count.
import fields
import extra/data_table { column }
import ../rules/accounts { dollars }
import ../rules/review { LineReview }

pub data Row { line: Text, sales: Int, unseen: Int, sold_out: Int, phantom_days: Int, wages: Int }
pub Row is fields.Fields

fn row_of(line: LineReview) -> Row {
  Row {
    line: line.product.label,
    sales: line.diary.closings.sum(it => it.trade.sales(line.product)),
    unseen: line.unseen(),
    sold_out: line.diary.closings.sum(it => it.trade.sold_out(line.product)),
    phantom_days: line.phantom_days().size,
    wages: line.diary.wages,
  }
}

pub view LineResults(lines: [LineReview]) {
  live columns = [
    column("line", "Line"),
    column("sales", "Really sold"),
    column("unseen", "Missed unseen"),
    column("sold_out", "Missed sold out"),
    column("phantom_days", "Days not there"),
    column("wages", "Counting wages"),
  ]
  live table = data_table.table(
    lines.map(row_of),
    row => row.line,
    @columns,
    default_sort: "-unseen",
    is_paged: false,
  )

  <section class="sheet line-results">
    <h3>"Line by line"</h3>
    <p class="muted">
      "A sale is missed unseen when the computer shows stock, so count that line more often. "
      "It's missed sold out when the computer shows none, so raise the reorder level."
    </p>
    <data_table.Table table={@table} label="Results by line" empty="Nothing was on sale.">
      view cell(row, field) {
        match field {
          "sales" => "{dollars(row.sales)}"
          "unseen" => <b class.danger={row.unseen > 0}>{dollars(row.unseen)}</b>
          "sold_out" => "{dollars(row.sold_out)}"
          "wages" => "{dollars(row.wages)}"
          else => "{@table.cell_text(row, field)}"
        }
      }
    </data_table.Table>
  </section>
}
