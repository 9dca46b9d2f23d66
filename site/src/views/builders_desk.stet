// The builders' desk: the card of a call that's waiting, or else what came of the last one.
import icons { Icon }
import ../builders_words { goods_in, news_of }
import ../play
import ../rules/accounts { dollars }
import ../rules/books { LineBook }
import ../rules/builders { Call }
import ../rules/calendar { date }
import ../rules/products { box_size }
import ./first_second { CardButton, press_timing }
import ./goods { Portrait }

pub view BuildersDesk() {
  live last_call = play.books.last_call
  live waiting_call = play.books.waiting_call()

  // The player may have been looking further down the page.
  task show_why_the_clock_stopped {
    run while @last_call is some(call) and call.stops_clock_on(play.books.day)
    restart on play.books.day

    Window.scroll_into_view("builders")
  }

  <section
    id="builders"
    class="builders"
    class.ringing={@waiting_call is not none}
    class.broken={@last_call?.status == :broken}
    aria-label="Builders' desk"
    tabindex="-1"
  >
    <header>
      <Builder/>
      <p id="builders-news" role="status">
        match @last_call {
          some(call) => "{news_of(call, play.books.day)}"
          none => "No builder has called yet."
        }
      </p>
    </header>
    if @waiting_call is some(call) {
      line = play.books.line(call.product) else panic("dropping a line declines its call")
      <Card key={call.day} call={call} line={line}/>
    }
  </section>
}

view Card(call: Call, line: LineBook) {
  live product = call.product
  live timing = press_timing()

  <div class="call" on.pointerdown={@timing.note_start()}>
    <div class="order">
      <h2><Portrait product={@product}/>{goods_in(call)}</h2>
      <dl class="terms">
        <div><dt>"His price"</dt><dd>{dollars(call.price())}</dd></div>
        <div><dt>"His day"</dt><dd>{date(call.due)}</dd></div>
        <div class="forfeit"><dt>"Forfeit"</dt><dd>{dollars(call.price())}</dd></div>
      </dl>
      <p class="small-print">
        "He comes in {(call.due - call.day).with_noun("day", "days")}. Nothing is set aside, and you pay the forfeit if the shelf is even one short. No day passes until you answer."
      </p>
    </div>
    <Prospects call={call} line={line}/>
    <footer class.ready={not first_second.is_call_new}>
      <CardButton class="primary" timing={@timing} on.press={play.decide(:promise)}>
        "Promise"
      </CardButton>
      <CardButton timing={@timing} on.press={play.decide(:decline)}>"Decline"</CardButton>
      <CardButton
        class="look"
        timing={@timing}
        is_allowed={play.can(:count(@product))}
        on.press={play.pick_and_count(@product)}
      >
        <Icon name={icons.eye}/>
        // Once it's counted, the record is the shelf, even after a hunt.
        if play.books.was_counted_today(@product) {
          "Counted: {line.recorded} on the shelf"
        } else {
          "Count first · {dollars(play.price(:count(@product)))}"
        }
      </CardButton>
    </footer>
  </div>
}

// What the books say of the chance that the lot will be there.
view Prospects(call: Call, line: LineBook) {
  live product = call.product

  <dl class="screen prospects">
    <div><dt>"On the record"</dt><dd class="figure">"{line.recorded}"</dd></div>
    <div>
      <dt>"Usual demand"</dt><dd>"{@product.weekly} a week, {@product.season.label}"</dd>
    </div>
    <div>
      <dt>"Boxes due"</dt>
      <dd>
        for day, boxes in boxes_by_day(line) key day {
          <span class.late={day > call.due}>
            "{boxes * box_size} on {date(day)}"
            if day > call.due { ", too late" }
          </span>
        }
        if line.boxes_due.is_empty() { "None" }
      </dd>
    </div>
    <div>
      <dt>"Ordered tonight"</dt>
      <dd class.late={not call.leaves_time_to_order()}>
        if call.leaves_time_to_order() { "In time" } else { "Too late" }
        ", takes {@product.lead} days"
      </dd>
    </div>
  </dl>
}

fn boxes_by_day(line: LineBook) -> Map<Int, Int> {
  Map.of(line.boxes_due, day => (day, line.boxes_due.count(due => due == day)))
}

view Builder() {
  <svg viewBox="0 0 48 48" aria-hidden="true">
    <path d="M6 48a18 15 0 0 1 36 0z" fill="#3f6c9b"/>
    <path d="M11 38l7-4l3 14h-10zM37 38l-7-4l-3 14h10z" fill="#e2772b"/>
    <path d="M14 19h20v6a10 10 0 0 1-20 0z" fill="#c98f62"/>
    <path d="M13 19a11 12 0 0 1 22 0h3v2.5h-28v-2.5z" fill="#f6c518"/>
    <path d="M22 6.5h4v9h-4z" fill="#d9a835"/>
    <path d="M18.5 30q5.5-5 11 0q-5.5-1-11 0z" fill="#5b4030"/>
    <path d="M20 24v1M28 24v1" stroke="#33281e" stroke-width="1.6" stroke-linecap="round"/>
  </svg>
}
