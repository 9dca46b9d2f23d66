// A plain model of the shop, written from README.md, which follows a game one step at a time. It
// takes only the luck from the real shop: who came or called, and which mistakes were logged.
import ./accounts { Accounts }
import ./books { Books, Entry, LineBook }
import ./builders { Call, Status, Visit, call_on }
import ./decisions { Decision }
import ./gear { Gear }
import ./line { Hunt, Line }
import ./mistakes { Cause, Mistake }
import ./products { Product }
import ./shop { Shop }
import ./trade { Today, Trade }

// `book` is the shopkeeper's half. The rest reaches it only through the till or a paid look.
pub data ModelLine {
  book: LineBook,
  silent_days: Set<Int> = Set(),
  shelf: Int,
  misplaced: Int = 0,
  log: List<Mistake> = [],
  trades: List<Trade> = [],
}

pub data Model {
  year: Int = 1,
  day: Int = 0,
  bays: Int = 6,
  gear: List<Gear> = [],
  accounts: Accounts = Accounts { opening_cash: 2500 },
  on_sale: List<Product> = [:hinges, :short_screws, :long_screws, :hammers],
  lines: List<ModelLine>,
  // A call is waiting, then perhaps promised, and then done with.
  waiting: Call? = none,
  promise: Call? = none,
  past_calls: List<Call> = [],
}

table opening_stock(product: Product) -> Int {
  :hinges or :hammers           => 12
  :short_screws or :long_screws => 24
  else                          => 0
}

fn opening_line(product: Product) -> ModelLine {
  book = LineBook {
    product,
    recorded: opening_stock(product),
    level: Line(product).level,
    round: :no_round,
    boxes_due: [],
    quiet_days: 0,
    last_sold_out: none,
    entries: [],
    count_days: [],
    wages: 0,
    last_count: none,
    last_hunt: none,
  }

  ModelLine { book, shelf: opening_stock(product) }
}

pub fn Model.new() -> Model { Model { lines: Product.all.map(opening_line) } }

pub fn Model.line(self, product: Product) -> edit ModelLine { @lines[Int(product)] }

pub fn Model.books(self) -> Books {
  lines = @on_sale.map(product => @line(product).book)
  Books {
    year: @year,
    day: @day,
    bays: @bays,
    gear: @gear,
    accounts: @accounts,
    lines,
    last_call: @calls().last(),
  }
}

pub fn Model.calls(self) -> List<Call> {
  @past_calls + [@promise, @waiting].filter_map(call => call)
}

fn Model.decline(edit self) {
  if @waiting.take() is some(call) { @past_calls.push(Call { ..call, status: :declined }) }
}

pub fn logged_on(shop: Shop, product: Product, day: Int) -> List<Mistake> {
  shop.line(product).stock.mistakes.filter(mistake => mistake.day == day)
}

pub fn units(mistakes: [Mistake], causes: [Cause]) -> Int {
  mistakes.filter(mistake => causes.has(mistake.cause)).sum(mistake => mistake.units)
}

fn Model.pay(edit self, product: Product, wage: Int) {
  @accounts.wages += wage
  @line(product).book.wages += wage
}

fn Model.count(edit self, product: Product, after: Shop) {
  @pay(product, product.wage)
  day = copy @day
  edit line = @line(product)

  // Only a Stock can write a slip, so the model checks the real one and keeps that.
  slip = after.line(product).stock.counts.last() else panic("{product.label} wasn't counted")
  expect (slip.day, slip.recorded, slip.shelf) == (day, line.book.recorded, line.shelf)
  expect slip.mistakes == line.log
  line.book.last_count = slip
  line.book.count_days.push(day)
  line.book.recorded = line.shelf
  line.log = []
}

fn Model.is_counted(self, product: Product) -> Bool { @line(product).book.count_days.has(@day) }

fn Model.is_due_a_count(self, product: Product) -> Bool {
  line = @line(product)
  is_round_day = line.book.round.weeks is some(weeks) and @day % (7 * weeks) == 7 * weeks - 1
  is_alarm_ringing =
    @gear.has(:silence_alarm) and [1, 2, 3, 4, 5, 6].all(ago => line.silent_days.has(@day - ago))
  (is_round_day or is_alarm_ringing) and not @is_counted(product)
}

// `after` is the real shop once it has had the same day. Only an older save passes one while a call
// is waiting.
pub fn Model.pass_day(edit self, after: Shop) {
  day = copy @day
  @decline()
  for product in copy @on_sale {
    if @is_due_a_count(product) { @count(product, after) }
    wanted = Today { seed: after.seed, day }.customers_for(product)
    promise = if @promise?.product == product { copy @promise } else { none }
    (delivered, rung_up) =
      @line(product).trade(day, wanted, logged_on(after, product, day), promise)

    // The real shop is paid for what it really sold. If that differed from what the till says, the
    // cash would give a mix-up away.
    @accounts.sales += rung_up * product.price
    @accounts.purchases += delivered * product.cost
    if @line(product).trades.last()?.visit is some(visit) { @settle(copy visit.call) }
  }

  @day += 1
  if @day % 7 == 0 {
    book_value = @lines.sum(line => max(line.book.recorded, 0) * line.book.product.cost)
    @accounts.storage += book_value.ceil_div(25)
    @accounts.rent += 15 * @bays
  }

  if @gear.has(:builders_desk) { @waiting = call_on(after.seed, @day, @on_sale) }
}

pub fn builders_price(call: Call) -> Int {
  on_the_shelf = call.units * call.product.price
  on_the_shelf + on_the_shelf / 2
}

fn Model.settle(edit self, call: Call) {
  @promise = none
  @past_calls.push(call)
  if call.status == :kept { @accounts.sales += builders_price(call) }
  if call.status == :broken { @accounts.forfeits += builders_price(call) }
}

// Returns how many were booked in, and how many were rung up at the shelf's price.
fn ModelLine.trade(
  edit self,
  day: Int,
  wanted: Int,
  logged: [Mistake],
  promise: Call?,
) -> (Int, Int) {
  boxes_delivered = @book.boxes_due.count(due => due == day)
  delivered = 12 * boxes_delivered
  @log.extend(logged)
  @misplaced += units(logged, [:misplaced]) - units(logged, [:turned_up])
  @shelf += delivered + units(logged, [:turned_up])
  @shelf -= units(logged, [:misplaced, :short_delivery, :stolen, :broken])

  var visit: Visit? = none, collected = 0, promised = promise?.units else 0
  if promise is some(call) and call.due == day {
    if promised <= @shelf { collected = promised }
    status: Status = if collected > 0 { :kept } else { :broken }
    visit = Visit {
      call: Call { ..call, status },
      recorded: @book.recorded + delivered,
      shelf: @shelf,
    }

    @shelf -= collected
    promised = 0
  }

  sold = min(wanted, @shelf)
  @shelf -= sold

  rung_as_twin = units(logged, [:rung_as_twin])
  shows_stock = @book.recorded + delivered - collected - (sold - rung_as_twin) > 0
  (missed_unseen, missed_sold_out) = if shows_stock {
    (wanted - sold, 0)
  } else {
    (0, wanted - sold)
  }

  @trades.push(Trade { boxes_delivered, visit, sold, rung_as_twin, missed_unseen, missed_sold_out })

  rung_up = sold - rung_as_twin + units(logged, [:rung_for_twin])
  write_up(edit @book, day, delivered, collected + rung_up, promised)
  if collected + rung_up == 0 and not @book.count_days.has(day) and @book.recorded > 0 {
    _ = @silent_days.add(day)
  }

  (delivered, rung_up)
}

fn write_up(edit book: LineBook, day: Int, delivered: Int, rung_up: Int, promised: Int) {
  book.recorded += delivered - rung_up
  book.quiet_days = if rung_up > 0 { 0 } else { book.quiet_days + 1 }
  if book.recorded <= 0 { book.last_sold_out = day }
  book.entries.push(Entry { day, recorded: book.recorded, rung_up })
  book.boxes_due.retain(due => due != day)
  while book.recorded - promised + 12 * book.boxes_due.size <= book.level {
    book.boxes_due.push(day + book.product.lead)
  }
}

pub fn Model.price(self, decision: Decision) -> Int {
  match decision {
    :hunt(product) if @is_counted(product) => 30
    :hunt(product) => 30 + product.wage
    :drop_line(product) if @is_counted(product) => 0
    :count(product) | :drop_line(product) => product.wage
    :open_line(product) => product.fitting
    :buy(gear) => gear.price
    :extend => if @bays == 6 { 8000 } else { 18_000 }
    :set_level(_, _) | :set_round(_, _) | :next_year | :promise | :decline => 0
  }
}

pub fn Model.allows(self, decision: Decision) -> Bool {
  if @day == 364 * @year { return decision == :next_year and @year < 5 }
  if decision is :open_line(_) | :buy(_) | :extend and @price(decision) > @accounts.cash() {
    return false
  }

  match decision {
    :set_level(product, _) | :set_round(product, _) => @on_sale.has(product)
    :drop_line(product) => @on_sale.has(product) and @promise?.product != product
    :count(product) => @on_sale.has(product) and not @is_counted(product)
    :hunt(product) => @on_sale.has(product) and @line(product).book.last_hunt?.day != @day
    :open_line(product) => not @on_sale.has(product) and @on_sale.size < @bays
    :buy(gear) => not @gear.has(gear)
    :extend => @bays < 12
    :next_year => false
    :promise | :decline => @waiting is not none
  }
}

// `after` is the real shop once it has been asked for the same decision.
pub fn Model.decide(edit self, decision: Decision, after: Shop) {
  if not @allows(decision) { return }
  if decision is :open_line(_) | :buy(_) | :extend { @accounts.investment += @price(decision) }
  if decision is :count(product) | :hunt(product) | :drop_line(product)
      and not @is_counted(product) {
    @count(product, after)
  }

  match decision {
    :set_level(product, level) => @line(product).book.level = level
    :set_round(product, round) => @line(product).book.round = round
    :count(_) => {}
    :hunt(product) => @hunt(product)
    :open_line(product) => {
      @on_sale.push(product)
      @line(product).book.quiet_days = 0
    }
    :drop_line(product) => @drop_line(product)
    :buy(gear) => @gear.push(gear)
    :extend => @bays += 3
    :next_year => @start_next_year()
    :promise => @promise = @waiting.take().map(call => Call { ..call, status: :promised })
    :decline => @decline()
  }
}

// Whether this decision, if it's made now, can then be undone: it costs money, and nobody is paid
// to look at a shelf.
pub fn Model.would_forgive(self, decision: Decision) -> Bool {
  @price(decision) > 0 and decision is not :count(_) | :hunt(_) | :drop_line(_)
}

fn Model.hunt(edit self, product: Product) {
  @pay(product, 30)
  hunt = Hunt { day: @day, found: @line(product).misplaced }
  edit line = @line(product)
  line.book.last_hunt = hunt
  line.book.recorded += hunt.found
  line.shelf += hunt.found
  line.misplaced = 0
}

fn Model.drop_line(edit self, product: Product) {
  @on_sale.retain(other => other != product)
  if @waiting?.product == product { @decline() }
  @accounts.purchases -= @line(product).shelf * product.cost / 2
  edit line = @line(product)
  line.book.boxes_due = []
  line.book.recorded = 0
  line.shelf = 0
}

fn Model.start_next_year(edit self) {
  @year += 1
  @accounts = Accounts { opening_cash: @accounts.cash() }
  for edit line in @lines {
    line.book = LineBook { ..line.book, entries: [], count_days: [], wages: 0 }
    line.trades = []
  }
}
