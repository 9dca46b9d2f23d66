// What really happens to one line in one day: deliveries, mishaps, a builder and customers.
import random { Rng }
import ./builders { Call, Visit }
import ./calendar { month_of }
import ./gear { Gear, scanner_miss_rate }
import ./line { Line }
import ./mistakes { Cause, Mistake }
import ./products { Product, Weakness, box_size, demand_percent }
import ./stages { has_opened, has_traded }

// Every game opens with the story in its title. Until this day, or until they're counted or the
// delivery scanner is bought, each box of hinges is misplaced and nothing else goes wrong with
// them.
const opening_story_days = 60

pub data Today { seed: Int, day: Int, gear: List<Gear> = [] }

pub data Trade {
  boxes_delivered: Int = 0,
  // The figures below leave the builder out.
  visit: Visit? = none,
  sold: Int = 0,
  rung_as_twin: Int = 0,
  // Customers who left with nothing while the computer showed stock.
  missed_unseen: Int = 0,
  // Customers who left with nothing while it showed none.
  missed_sold_out: Int = 0,
}

// How many a builder took away.
pub fn Trade.collected(self) -> Int {
  if @visit is some(visit) and visit.call.status == :kept { visit.call.units } else { 0 }
}

// These three put a price on the day: the shelf's for customers, and his own for a builder.
pub fn Trade.sales(self, product: Product) -> Int {
  @sold * product.price + @builders_price_if(visit => visit.call.status == :kept)
}

pub fn Trade.unseen(self, product: Product) -> Int {
  @missed_unseen * product.price + @builders_price_if(
    visit => visit.call.status == :broken and visit.recorded >= visit.call.units
  )
}

pub fn Trade.sold_out(self, product: Product) -> Int {
  @missed_sold_out * product.price + @builders_price_if(
    visit => visit.call.status == :broken and visit.recorded < visit.call.units
  )
}

fn Trade.builders_price_if(self, counts: fn(Visit) -> Bool) -> Int {
  if @visit is some(visit) and counts(visit) { visit.call.price() } else { 0 }
}

// The chance of a mistake, in thousandths. It's for each box that's delivered, for each sale of a
// look-alike, and otherwise for each day.
table odds(cause: Cause, weakness: Weakness) -> Int {
  :misplaced                      | :strays   => 150
  :misplaced                      | :sturdy   => 10
  :misplaced                      | _         => 30
  :short_delivery                 | :sturdy   => 30
  :short_delivery                 | _         => 110
  :stolen                         | :tempting => 130
  :stolen                         | :sturdy   => 3
  :stolen                         | _         => 16
  :broken                         | :fragile  => 150
  :broken                         | _         => 0
  :rung_as_twin or :rung_for_twin | _         => 350
  :turned_up                      | _         => 4
}

table scanner_against(cause: Cause) -> Gear? {
  :misplaced or :short_delivery   => :dock_scanner
  :stolen                         => :door_scanner
  :rung_as_twin or :rung_for_twin => :till_scanner
  :broken or :turned_up           => none
}

type Dice = customers | deliveries | mishaps | till

// Each day, product and purpose has its own dice. So the same customers come whatever the
// shopkeeper does, which lets the review run a year again with other choices.
fn Today.dice(self, product: Product, purpose: Dice) -> Rng {
  slot = @day * Product.all.size + Int(product)
  random.stream(@seed, slot * Dice.all.size + Int(purpose))
}

fn Today.strikes(self, line: Line, cause: Cause, edit dice: Rng) -> Bool {
  if line.product == :hinges
      and @day < opening_story_days
      and line.stock.counts.is_empty()
      and not @gear.has(:dock_scanner) {
    return cause == :misplaced
  }

  is_scanned = scanner_against(cause) is some(scanner) and @gear.has(scanner)
  sides = if is_scanned { 1000 * scanner_miss_rate } else { 1000 }
  dice.below(sides) < odds(cause, line.product.weakness)
}

// Each of the day's visitors may want one.
pub fn Today.customers_for(self, product: Product) -> Int {
  visitors = 10
  appeal = product.weekly * demand_percent(product.season, month_of(@day))
  var dice = @dice(product, :customers), customers = 0
  for _ in 0..visitors {
    if dice.below(7 * visitors * 100) < appeal { customers += 1 }
  }

  customers
}

fn log(edit line: Line, today: Today, cause: Cause, units: Int) {
  if units > 0 { line.stock.suffer(Mistake { day: today.day, cause, units }) }
}

fn take_deliveries(edit line: Line, today: Today) -> Int {
  claim has_traded(old line, line, today.day, Trade { boxes_delivered: result })
  claim result == old line.boxes_due.count(due => due <= today.day)
  claim line.boxes_due == old line.boxes_due.filter(due => due > today.day)

  boxes = line.boxes_due.count(due => due <= today.day)
  line.boxes_due.retain(due => due > today.day)
  var dice = today.dice(line.product, :deliveries)
  for unpacked in 0..boxes {
    invariant has_traded(old line, line, today.day, Trade { boxes_delivered: unpacked })

    // Unpacking a box leaves the later orders alone.
    invariant line.boxes_due == old line.boxes_due.filter(due => due > today.day)

    line.stock.receive(box_size)
    if today.strikes(line, :misplaced, edit dice) {
      log(edit line, today, :misplaced, box_size)
    } else if today.strikes(line, :short_delivery, edit dice) {
      log(edit line, today, :short_delivery, dice.between(1, 4))
    }
  }

  boxes
}

fn suffer_mishaps(edit line: Line, today: Today) {
  claim has_traded(old line, line, today.day, Trade {}) and line.boxes_due == old line.boxes_due

  var dice = today.dice(line.product, :mishaps)
  for cause in [Cause.stolen, Cause.broken] {
    invariant has_traded(old line, line, today.day, Trade {})
      and line.boxes_due == old line.boxes_due

    units = min(dice.between(1, 2), line.stock.shelf)
    if today.strikes(line, cause, edit dice) { log(edit line, today, cause, units) }
  }

  if line.stock.misplaced >= box_size and today.strikes(line, :turned_up, edit dice) {
    log(edit line, today, :turned_up, box_size)
  }
}

// He takes the whole lot or nothing, whatever the record says.
fn serve_builder(edit line: Line, promise: Call) -> Visit {
  is_kept = line.stock.shelf >= promise.units
  visit = Visit {
    call: Call { ..promise, status: if is_kept { :kept } else { :broken } },
    recorded: line.stock.recorded,
    shelf: line.stock.shelf,
  }

  if is_kept { _ = line.stock.sell(promise.units) }
  visit
}

fn mix_up_sales(edit line: Line, today: Today, sold: Int) -> Int {
  claim has_traded(old line, line, today.day, Trade { rung_as_twin: result })
  claim line.stock.shelf == old line.stock.shelf and line.boxes_due == old line.boxes_due
  claim 0 <= result <= max(sold, 0)

  var dice = today.dice(line.product, :till), mixed_up = 0
  for _ in 0..sold {
    if today.strikes(line, :rung_as_twin, edit dice) { mixed_up += 1 }
  }

  log(edit line, today, :rung_as_twin, mixed_up)
  mixed_up
}

// The other half of a mix-up, which falls on the look-alike's record.
pub fn ring_for_twin(edit line: Line, today: Today, units: Int) {
  log(edit line, today, :rung_for_twin, units)
}

// `has_twin` says whether the shop also sells this line's look-alike, and `promise` is this
// line's promise to a builder, if it has one.
pub fn open_doors(
  edit line: Line,
  today: Today,
  has_twin: Bool = false,
  promise: Call? = none,
) -> Trade {
  claim has_opened(
    old line,
    line,
    today.day,
    today.customers_for(old line.product),
    result,
    promise,
  )

  // `has_opened` isn't told whether the look-alike is on sale, so it doesn't say this.
  claim 0 <= result.rung_as_twin <= if has_twin { result.sold } else { 0 }

  boxes_delivered = take_deliveries(edit line, today)
  suffer_mishaps(edit line, today)
  visit = if promise is some(call) and call.due == today.day {
    some(serve_builder(edit line, call))
  } else {
    none
  }

  wanted = today.customers_for(line.product)
  sold = line.stock.sell(wanted)
  rung_as_twin = if has_twin { mix_up_sales(edit line, today, sold) } else { 0 }

  // Those who are turned away come last, so they see the record as the till has left it.
  missed_unseen = if line.stock.recorded > 0 { wanted - sold } else { 0 }
  Trade {
    boxes_delivered,
    visit,
    sold,
    rung_as_twin,
    missed_unseen,
    missed_sold_out: wanted - sold - missed_unseen,
  }
}
