// The shop as the computer believes it to be.
import widgets/tabs
import ../clock
import ../play
import ../rules/accounts { dollars }
import ../rules/books { LineBook }
import ../rules/calendar { date }
import ../rules/decisions { bays_per_aisle, max_bays }
import ../rules/gear { alarm_days }
import ../rules/products { box_size }
import ../rules/shop { weekly_rent_per_bay }
import ./catalog { Catalog }
import ./shelf { BayTitle, Shelf }
import ./stock_book { RoundForAll, StockBook }

table Program | label: Str {
  shelves     | "Shelves"
  stock_book  | "Stock book"
}

pub view Monitor() {
  var program = Program.shelves
  var is_choosing = false

  fn open_catalog() {
    clock.pause()
    @is_choosing = true
  }

  <section class="monitor" aria-label="The computer">
    <div class="screen">
      <div class="menu-bar">
        <tabs.Tabs
          id="program"
          aria-label="The computer's screens"
          items={Program.all}
          selected={@program}
          on.select={@program = value}
        >
          view label(program) { {program.label} }
        </tabs.Tabs>
        <RoundForAll/>
      </div>
      <tabs.Panel id="program">
        match @program {
          :shelves => <Bays on.stock={open_catalog()}/>
          :stock_book => <StockBook/>
        }
      </tabs.Panel>
    </div>
    <p class="maker">"Stockmaster 12"</p>
  </section>
  if @is_choosing { <Catalog on.close={@is_choosing = false}/> }
}

view Bays(on.stock) {
  <div class="bays" class.full-size={play.books.bays == max_bays}>
    for line in play.books.lines key line.product { <Bay line={line}/> }
    for bay in play.books.lines.size..play.books.bays {
      <button class="plain bay free" on.click={on.stock()}>"Stock bay {bay + 1}"</button>
    }
    if play.books.bays < max_bays {
      <button
        class="plain bay extend"
        disabled={not play.can(:extend)}
        on.click={play.decide(:extend)}
      >
        "Take over next door: {bays_per_aisle} more bays for {dollars(play.price(:extend))}, "
        "and {dollars(bays_per_aisle * weekly_rent_per_bay)} a week in rent"
      </button>
    }
  </div>
}

view Bay(line: LineBook) {
  live promise = play.books.promise(line.product)

  // On a narrow screen, the clipboard is out of sight below the computer.
  fn pick() {
    play.pick(line.product)
    Window.scroll_into_view("line-title")
  }

  <button
    class="plain bay bay-{line.product.name}"
    aria-pressed={play.picked_line?.product == line.product}
    on.click={pick()}
  >
    <BayTitle product={line.product} figure="{line.recorded}"/>
    <Shelf product={line.product} units={line.recorded}/>
    if @promise is some(call) {
      <span class="promised">"{call.units} promised {date(call.due)}"</span>
    }
    <span class="bay-news">
      if line.boxes_due.last() is some(due) {
        when = if line.boxes_due.first() == due { "due" } else { "by" }
        <span>"{line.boxes_due.size * box_size} {when} {date(due)}"</span>
      } else {
        <span>
          if line.recorded - (@promise?.units else 0) > line.level {
            "Stock OK"
          } else {
            "To order"
          }
        </span>
      }
      if line.quiet_days >= alarm_days { <span class="quiet">"Quiet {line.quiet_days}d"</span> }
    </span>
  </button>
}
