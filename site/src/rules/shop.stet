// The whole shop, and how a day passes in it.
import ./accounts { Accounts }
import ./books { has_same_paperwork }
import ./builders { Call, Status, call_on, promise_of, waiting_call_of }
import ./calendar { days_in_year }
import ./gear { Gear, alarm_days }
import ./line { Line }
import ./products { Product, box_size, twin_of }
import ./proved_rules {
  has_every_line, is_fair_count, is_fair_day, is_in_order, is_untouched, keeps_premises, mixed_up,
  promise_for, state_of, touches_only, was_counted,
}
import ./stages {
  has_booked, has_booked_trades, has_closed, has_closed_desk, has_closed_lines, has_made_rounds,
  has_opened_lines, pays_only_wages, stages_make_a_day,
}
import ./stock { Audit }
import ./trade { Today, Trade, open_doors, ring_for_twin }

pub const starting_cash = 2500
pub const starting_bays = 6
pub const weekly_rent_per_bay = 15

// Each week's storage bill is this percentage of what the stock on the books cost.
pub const storage_percent = 4

// How a day ended for one line. `rung_up` is what the till says was sold.
pub data Closing { audit: Audit, misplaced: Int, trade: Trade, rung_up: Int, boxes_ordered: Int }

// A line's year so far. It has a closing for each day on which the line was on sale.
pub data Diary { closings: List<Closing> = [], count_days: List<Int> = [], wages: Int = 0 }

// `lines` and `diaries` have an item for every product in the catalog, on sale or not.
pub data Shop {
  seed: Int,
  year: Int = 1,
  // The day whose doors are about to open.
  day: Int = 0,
  bays: Int = starting_bays,
  on_sale: List<Product>,
  gear: List<Gear> = [],
  lines: List<Line>,
  diaries: List<Diary>,
  accounts: Accounts,
  // Every builder's call so far. Only the last can still be open.
  calls: List<Call> = [],
}

pub fn Shop.new(seed: Int) -> Shop {
  claim is_in_order(result) and is_untouched(result)

  var shop = Shop {
    seed,
    on_sale: [:hinges, :short_screws, :long_screws, :hammers],
    lines: Product.all.map(product => Line(product)),
    diaries: Product.all.map(_ => Diary {}),
    accounts: Accounts { opening_cash: starting_cash },
  }

  for product in copy shop.on_sale {
    boxes = if product.weekly >= 10 { 2 } else { 1 }
    shop.lines[Int(product)].stock.receive(boxes * box_size)
  }

  shop
}

pub fn Shop.line(self, product: Product) -> edit Line { @lines[Int(product)] }

pub fn Shop.diary(self, product: Product) -> edit Diary { @diaries[Int(product)] }

pub fn Shop.is_year_over(self) -> Bool { @day >= @year * days_in_year }

pub fn Shop.waiting_call(self) -> Call? { waiting_call_of(@calls.last()) }

pub fn Shop.mark_call(edit self, status: Status) { @calls[@calls.size - 1].status = status }

pub fn Shop.pay_wages(edit self, product: Product, amount: Int) {
  @accounts.wages += amount
  @diary(product).wages += amount
}

// Every count goes through here, whether it's by hand, on a round or for the alarm.
pub fn Shop.count(edit self, product: Product) {
  proved require is_in_order(self)
  claim touches_only(product, old self, self)
  claim is_fair_count(state_of(old self, product), state_of(self, product), @day)

  // Those two say what the wage is, but leave the rest of the accounts open.
  claim pays_only_wages(old self, self)

  @line(product).stock.count(copy @day)
  @diary(product).count_days.push(copy @day)
  @pay_wages(product, product.wage)
}

pub fn Shop.pass_day(edit self) {
  require not @is_year_over()
  proved require is_in_order(self)
  claim is_fair_day(old self, self)
  claim counts_just_those_due(old self, self, @on_sale)

  today = Today { seed: @seed, day: @day, gear: @gear }
  @make_rounds()
  spec morning = self
  trades = @open_lines(today)
  spec evening = self
  @close_desk(trades)
  spec settled = self
  @close_lines(today, trades)
  spec booked = @accounts
  @day += 1
  if @day % 7 == 0 { @pay_weekly_bills() }
  @take_any_call()
  proof stages_make_a_day(old self, morning, evening, settled, booked, self, trades)
}

fn Shop.make_rounds(edit self) {
  proved require is_in_order(self)
  claim keeps_premises(old self, self) and has_made_rounds(old self, self, @on_sale)
  claim counts_just_those_due(old self, self, @on_sale)

  for at, product in copy @on_sale {
    invariant has_made_rounds(old self, self, @on_sale[..at])
    invariant counts_just_those_due(old self, self, @on_sale[..at])

    if @is_due_a_count(@line(product)) { @count(product) }
  }
}

fn Shop.open_lines(edit self, today: Today) -> Map<Product, Trade> {
  proved require is_in_order(self)
    and identical(today, Today { seed: @seed, day: @day, gear: @gear })
  claim keeps_premises(old self, self) and has_opened_lines(old self, self, @on_sale, result)

  var trades = Map<Product, Trade>()
  for at, product in copy @on_sale {
    // Each line meets the same day and the same promise, whichever lines came before it.
    invariant keeps_premises(old self, self)
    invariant has_opened_lines(old self, self, @on_sale[..at], trades)

    has_twin = twin_of(product) is some(twin) and @on_sale.has(twin)
    promise = promise_of(product, @calls.last())
    trades[product] = open_doors(edit @line(product), today, has_twin: has_twin, promise: promise)
  }

  trades
}

// This comes before the evening's orders, so that they don't allow for a builder who has been.
fn Shop.close_desk(edit self, trades: Map<Product, Trade>) {
  claim has_closed_desk(old self, self, trades)

  if @waiting_call() is not none { @mark_call(:declined) }
  product = @calls.last()?.product else return
  visit = trades.get(product)?.visit else return
  call = visit.call
  @mark_call(call.status)
  if call.status == :kept {
    @accounts.sales += call.price()
  } else {
    @accounts.forfeits += call.price()
  }
}

fn Shop.close_lines(edit self, today: Today, trades: Map<Product, Trade>) {
  proved require is_in_order(self) and today.day == @day
  proved require every _, trade in trades { trade.rung_as_twin >= 0 }
  claim keeps_premises(old self, self) and has_closed_lines(old self, self, @on_sale, trades)
  claim has_booked_trades(old @accounts, @accounts, @on_sale, trades)

  for at, product in copy @on_sale {
    invariant has_closed_lines(old self, self, @on_sale[..at], trades)
    invariant has_booked_trades(old @accounts, @accounts, @on_sale[..at], trades)

    twin_trade = if twin_of(product) is some(twin) { trades.get(twin) } else { none }
    @close_line(product, today, trades[product], twin_trade?.rung_as_twin else 0)
  }
}

fn Shop.is_due_a_count(self, line: Line) -> Bool {
  if line.was_counted_on(@day) { return false }
  is_silent = @day - line.silent_since() >= alarm_days
  line.round.falls_on(@day) or (is_silent and @gear.has(:silence_alarm))
}

spec fn counts_just_those_due(was: Shop, now: Shop, products: [Product]) -> Bool {
  has_every_line(was) and has_every_line(now) and every product in products {
    was_counted(state_of(was, product), state_of(now, product))
      == was.is_due_a_count(state_of(was, product).line)
  }
}

// A round or the alarm can't hint at the shelf by when it sends someone to look.
pub proof fn counts_ignore_the_shelf(a: Shop, b: Shop, product: Product) {
  require has_same_paperwork(a, b)
  claim a.is_due_a_count(a.line(product)) == b.is_due_a_count(b.line(product))
}

fn Shop.close_line(edit self, product: Product, today: Today, trade: Trade, rung_for_twin: Int) {
  proved require is_in_order(self) and rung_for_twin >= 0
  claim touches_only(product, old self, self)
  claim has_closed(
    state_of(old self, product),
    state_of(self, product),
    today.day,
    trade,
    rung_for_twin,
    promise_for(old self, product)?.units else 0,
  )
  claim mixed_up(self, product) == trade.rung_as_twin
  claim has_booked(
    old @accounts,
    @accounts,
    product.price * trade.sold,
    product.cost * box_size * trade.boxes_delivered,
  )

  @accounts.sales += trade.sold * product.price
  @accounts.purchases += trade.boxes_delivered * box_size * product.cost

  promised = promise_of(product, @calls.last())?.units else 0
  edit line = @line(product)
  ring_for_twin(edit line, today, rung_for_twin)
  rung_up = trade.collected() + trade.sold - trade.rung_as_twin + rung_for_twin
  if rung_up > 0 { line.quiet_since = today.day + 1 }
  if line.stock.recorded <= 0 { line.last_sold_out = today.day }
  boxes_ordered = line.reorder(today.day, promised: promised)
  closing = Closing {
    audit: line.stock.audit(today.day),
    misplaced: line.stock.misplaced,
    trade,
    rung_up,
    boxes_ordered,
  }

  @diary(product).closings.push(closing)
}

fn Shop.take_any_call(edit self) {
  if @gear.has(:builders_desk) and call_on(@seed, @day, @on_sale) is some(call) {
    @calls.push(call)
  }
}

fn Shop.pay_weekly_bills(edit self) {
  book_value = @lines.sum(line => max(line.stock.recorded, 0) * line.product.cost)
  @accounts.storage += (book_value * storage_percent).ceil_div(100)
  @accounts.rent += @bays * weekly_rent_per_bay
}

// The records carry over as they are. Watching the replay doesn't correct them.
pub fn Shop.start_next_year(edit self) {
  require @is_year_over()

  @year += 1
  @accounts = Accounts { opening_cash: @accounts.cash() }
  @diaries.fill(Diary {})
}
