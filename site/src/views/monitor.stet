// The shop as the computer believes it to be.
import ../play
import ../rules/books { LineBook }
import ../rules/calendar { date }
import ../rules/gear { alarm_days }
import ../rules/products { box_size }
import ./shelf { Shelf }

pub view Monitor() {
  <section class="monitor" aria-label="The computer">
    <div class="screen">
      <div class="bays">
        for line in play.books.lines key line.product { <Bay line={line}/> }
      </div>
    </div>
    <p class="maker">"Stockmaster 12"</p>
  </section>
}

view Bay(line: LineBook) {
  <button
    class="plain bay bay-{line.product.name}"
    aria-pressed={play.picked_line?.product == line.product}
    on.click={play.pick(line.product)}
  >
    <span class="bay-title">
      <span>{line.product.label}</span><b class="figure">"{line.recorded}"</b>
    </span>
    <Shelf product={line.product} units={line.recorded}/>
    <span class="bay-news">
      if line.boxes_due.last() is some(due) {
        <span>"{line.boxes_due.size * box_size} due {date(due)}"</span>
      } else {
        <span>
          if line.recorded > line.level { "Stock OK" } else { "To order" }
        </span>
      }
      if line.quiet_days >= alarm_days { <span class="quiet">"Quiet {line.quiet_days} days"</span> }
    </span>
  </button>
}
