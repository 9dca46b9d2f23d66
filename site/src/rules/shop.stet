// The whole shop, and how a day passes in it.
import ./accounts { Accounts }
import ./calendar { days_in_year }
import ./gear { Gear, alarm_days }
import ./line { Line }
import ./products { Product, box_size, twin_of }
import ./stock { Audit, has_same_goods }
import ./trade { Today, Trade, open_doors, ring_for_twin }

pub const starting_cash = 2500
pub const starting_bays = 6
pub const weekly_rent_per_bay = 15

// Each week's storage bill is this percentage of what the stock on the books cost.
pub const storage_percent = 4

// How a day ended for one line. `rung_up` is what the till says was sold.
pub data Closing { audit: Audit, misplaced: Int, trade: Trade, rung_up: Int, boxes_ordered: Int }

// A line's year so far. It has a closing for each day on which the line was on sale.
pub data Diary { closings: List<Closing> = [], count_days: List<Int> = [], wages: Int = 0 }

// `lines` and `diaries` have an item for every product in the catalog, on sale or not.
pub data Shop {
  seed: Int,
  year: Int = 1,
  // The day whose doors are about to open.
  day: Int = 0,
  bays: Int = starting_bays,
  on_sale: List<Product>,
  gear: List<Gear> = [],
  lines: List<Line>,
  diaries: List<Diary>,
  accounts: Accounts,
}

pub fn Shop.new(seed: Int) -> Shop {
  var shop = Shop {
    seed,
    on_sale: [:hinges, :short_screws, :long_screws, :hammers],
    lines: Product.all.map(product => Line(product)),
    diaries: Product.all.map(_ => Diary {}),
    accounts: Accounts { opening_cash: starting_cash },
  }

  for product in copy shop.on_sale {
    boxes = if product.weekly >= 10 { 2 } else { 1 }
    shop.lines[Int(product)].stock.receive(boxes * box_size)
  }

  shop
}

pub fn Shop.line(self, product: Product) -> edit Line { @lines[Int(product)] }

pub fn Shop.diary(self, product: Product) -> edit Diary { @diaries[Int(product)] }

pub fn Shop.is_year_over(self) -> Bool { @day >= @year * days_in_year }

pub fn Shop.pay_wages(edit self, product: Product, amount: Int) {
  @accounts.wages += amount
  @diary(product).wages += amount
}

// Every count goes through here, whether it's by hand, on a round or for the alarm.
pub fn Shop.count(edit self, product: Product) {
  claim @line(product).stock.recorded == @line(product).stock.shelf
  claim @lines.size == old @lines.size
  claim every i in 0..@lines.size { has_same_goods(@lines[i].stock, (old @lines)[i].stock) }
  claim @accounts.cash() == old @accounts.cash() - product.wage

  @line(product).stock.count(copy @day)
  @diary(product).count_days.push(copy @day)
  @pay_wages(product, product.wage)
}

pub fn Shop.pass_day(edit self) {
  require not @is_year_over()

  for product in copy @on_sale {
    if @is_due_a_count(@line(product)) { @count(product) }
  }

  today = Today { seed: @seed, day: @day, gear: @gear }
  var trades = Map<Product, Trade>()
  for product in copy @on_sale {
    has_twin = twin_of(product) is some(twin) and @on_sale.has(twin)
    trades[product] = open_doors(edit @line(product), today, has_twin: has_twin)
  }

  for product, trade in trades {
    twin_trade = if twin_of(product) is some(twin) { trades.get(twin) } else { none }
    @close_line(product, today, trade, twin_trade?.rung_as_twin else 0)
  }

  @day += 1
  if @day % 7 == 0 { @pay_weekly_bills() }
}

fn Shop.is_due_a_count(self, line: Line) -> Bool {
  if line.was_counted_on(@day) { return false }
  last_news = max(line.last_sale, line.stock.counts.last()?.day else 0)
  is_silent = line.stock.recorded > 0 and @day - last_news > alarm_days
  line.round.falls_on(@day) or (is_silent and @gear.has(:silence_alarm))
}

fn Shop.close_line(edit self, product: Product, today: Today, trade: Trade, rung_for_twin: Int) {
  @accounts.sales += trade.sold * product.price
  @accounts.purchases += trade.boxes_delivered * box_size * product.cost

  edit line = @line(product)
  ring_for_twin(edit line, today, rung_for_twin)
  rung_up = trade.sold - trade.rung_as_twin + rung_for_twin
  if rung_up > 0 { line.last_sale = today.day }
  boxes_ordered = line.reorder(today.day)
  closing = Closing {
    audit: line.stock.audit(today.day),
    misplaced: line.stock.misplaced,
    trade,
    rung_up,
    boxes_ordered,
  }

  @diary(product).closings.push(closing)
}

fn Shop.pay_weekly_bills(edit self) {
  book_value = @lines.sum(line => max(line.stock.recorded, 0) * line.product.cost)
  @accounts.storage += (book_value * storage_percent).ceil_div(100)
  @accounts.rent += @bays * weekly_rent_per_bay
}

// The records carry over as they are. Watching the replay doesn't correct them.
pub fn Shop.start_next_year(edit self) {
  require @is_year_over()

  @year += 1
  @accounts = Accounts { opening_cash: @accounts.cash() }
  @diaries.fill(Diary {})
}
