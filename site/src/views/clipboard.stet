// One line's page on the clipboard: its record, its settings and its last count.
import icons { Icon }
import ../play
import ../questions
import ../rules/accounts { dollars }
import ../rules/books { LineBook }
import ../rules/calendar { date, date_seen_from, days_in_year }
import ../rules/line { Level, Round, max_level }
import ../rules/products { Product }
import ./chart { Chart, Point, steps }
import ./goods { Portrait }
import ./reconciliation { Reconciliation }
import ./shelf { Shelf }
import ./slider { Slider }

action offer_to_drop(product: Product) {
  skip if running

  is_wanted = play.books.waiting_call()?.product == product
  warning = if is_wanted { " This declines the builder's call." } else { "" }
  wage = play.price(:drop_line(product))
  cost = if wage > 0 { "You pay {dollars(wage)} for a last count. " } else { "" }
  terms = "{cost}The wholesaler buys back what's on the shelf at half its cost. The fittings aren't refunded.{warning}"
  if await questions.confirm(
    "Stop selling {product.label}?",
    detail: terms,
    accept: "Drop it",
    decline: "Keep it",
  ) {
    play.decide(:drop_line(product))
  }
}

pub view LineSheet(line: LineBook) {
  live product = line.product

  <aside class="clipboard" id="clipboard" aria-label="Clipboard">
    <header>
      <Portrait product={@product}/>
      <div>
        <h2 id="line-title">{@product.label}</h2>
        <p class="hint">
          "Buy at {dollars(@product.cost)}, sell at {dollars(@product.price)}. {@product.weakness.label}."
        </p>
      </div>
      <button
        class="ghost icon"
        aria-label="Drop this line"
        data-tip="Drop this line"
        disabled={not play.can(:drop_line(@product))}
        on.click={offer_to_drop(@product)}
      >
        <Icon name={icons.package_x}/>
      </button>
    </header>
    if play.books.promise(@product) is some(call) {
      <p class="promise">
        <b>"{call.units} promised for {date(call.due)}, at {dollars(call.price())}. "</b>
        "Orders allow for them, and the line can't be dropped until the builder has come."
      </p>
    }
    <RecordChart line={line}/>
    <Settings line={line}/>
    <Looking line={line}/>
    <CountSlip line={line}/>
  </aside>
}

view RecordChart(line: LineBook) {
  live figures = line.entries.map(entry => entry.recorded)

  <Chart
    label="Recorded stock this year"
    least={@figures.min() else 0}
    most={@figures.max() else 0}
    count_days={line.count_days}
  >
    <path class="level-line" d="M0 {line.level}H{days_in_year}"/>
    <path
      class="recorded-line"
      d={steps(line.entries.map(it => Point { day: it.day, units: it.recorded }))}
    />
  </Chart>
}

view Looking(line: LineBook) {
  live product = line.product

  <div class="looking">
    <button
      class="count"
      disabled={not play.can(:count(@product))}
      on.click={play.decide(:count(@product))}
    >
      <Icon name={icons.eye}/>
      "Count · {dollars(play.price(:count(@product)))}"
    </button>
    <button
      data-tip="Counts the shelf, then searches the building for misplaced boxes"
      disabled={not play.can(:hunt(@product))}
      on.click={play.decide(:hunt(@product))}
    >
      <Icon name={icons.flashlight}/>
      "Hunt lost boxes · {dollars(play.price(:hunt(@product)))}"
    </button>
  </div>
}

view Settings(line: LineBook) {
  live product = line.product

  <label>
    <span>"Reorder when the record falls to " <b>"{line.level}"</b></span>
    <Slider
      aria-label="Reorder level"
      min="0"
      max={max_level}
      position={line.level}
      on.set={if Level.of(value) is some(level) { play.decide(:set_level(@product, level)) }}
    />
    <small>
      "A dozen takes {@product.lead} days to come. About {@product.weekly} are wanted a week, {@product.season.label}."
    </small>
  </label>
  <label>
    "Counting round"
    <RoundPicker label="Counting round" product={@product} round={line.round}/>
  </label>
}

pub view RoundPicker(label: Str, product: Product, round: Round) {
  <select aria-label={label} value={round} on.change={play.decide(:set_round(product, value))}>
    for choice in Round.all {
      <option value={choice.name}>
        "{choice.label} · {dollars(choice.counts_a_year() * product.wage)} a year"
      </option>
    }
  </select>
}

view CountSlip(line: LineBook) {
  <section class="slip">
    if line.last_count is some(count) {
      <h3>"Counted on {date_seen_from(count.day, play.books.day)}"</h3>
      <div class="real">
        <Shelf product={line.product} units={count.shelf} believed={count.recorded}/>
      </div>
      <Reconciliation product={line.product} audit={count}/>
    } else {
      <p class="hint">"Nobody has looked at this shelf yet."</p>
    }
    if line.last_hunt is some(hunt) {
      <p class="hint hunt-result">
        "The hunt on {date_seen_from(hunt.day, play.books.day)} "
        if hunt.found > 0 {
          "found {hunt.found}, which were shelved and booked in."
        } else {
          "found no lost boxes."
        }
      </p>
    }
  </section>
}
