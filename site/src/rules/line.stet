// A product line: its stock, the shopkeeper's settings, and the computer's automatic orders.
import ./products { Product, box_size }
import ./stock { Stock }

// A bay holds three boxes, so there has to be room for one more at the reorder level.
pub const max_level = 2 * box_size

pub type Level = Int where 0 <= it <= max_level, "A reorder level is from 0 to 24."

pub table Round | label: Str      | weeks: Int? {
  no_round      | "Never"         | none
  quarterly     | "Quarterly"     | 13
  four_weekly   | "Every 4 weeks" | 4
  two_weekly    | "Every 2 weeks" | 2
  weekly        | "Weekly"        | 1
}

// A round is made on the last day of each of its periods.
pub fn Round.falls_on(self, day: Int) -> Bool {
  weeks = @weeks else return false
  (day + 1) % (7 * weeks) == 0
}

pub fn Round.counts_a_year(self) -> Int {
  weeks = @weeks else return 0
  52 / weeks
}

pub data Line {
  product: Product,
  stock: Stock = Stock(),
  level: Level,
  round: Round = :no_round,
  // The day on which each box that's on order is due, soonest first.
  boxes_due: List<Int> = [],
  // The day after the till last rang one up, or the day that the line was stocked if that's later.
  quiet_since: Int = 0,
  // The last day that closed with none on the record.
  last_sold_out: Int? = none,
  last_hunt: Hunt? = none,
}

pub data Hunt { day: Int, found: Int }

// A line starts with a level that covers ordinary sales while an order is on its way.
pub fn Line.new(product: Product) -> Line {
  Line { product, level: (product.weekly * (product.lead + 3) / 7).clamp(0, max_level) }
}

pub fn Line.was_counted_on(self, day: Int) -> Bool { @stock.counts.last()?.day == day }

// Every day from this one on has been silent: it had no sale or count, and closed with stock on the
// record.
pub fn Line.silent_since(self) -> Int {
  last_sold_out_or_counted = max(@last_sold_out else -1, @stock.counts.last()?.day else -1)
  max(@quiet_since, last_sold_out_or_counted + 1)
}

// What the computer believes it has, or soon will.
pub fn Line.expected(self) -> Int { @stock.recorded + @boxes_due.size * box_size }

// Orders the fewest boxes that lift the record, less what's promised to a builder, above the
// reorder level, and returns how many.
pub fn Line.reorder(edit self, day: Int, promised: Int = 0) -> Int {
  claim (result > 0) == (old @stock.recorded - promised + old @boxes_due.size * box_size <= @level)
  claim result >= 0 and @boxes_due.size == old @boxes_due.size + result
  claim @expected() - promised > @level
  claim if result > 0 { @expected() - promised - box_size <= @level }
  claim identical(self, Line { ..old self, boxes_due: @boxes_due })

  shortfall = @level - (@expected() - promised)
  if shortfall < 0 { return 0 }
  boxes = shortfall / box_size + 1
  @boxes_due.grow_by(boxes, day + @product.lead)
  boxes
}

// Put any other shelf behind the same record, and the computer orders just the same.
pub proof fn orders_ignore_the_shelf(line: Line, other_stock: Stock, day: Int, promised: Int) {
  require other_stock.recorded == line.stock.recorded
  claim boxes_ordered(line, day, promised)
    == boxes_ordered(Line { ..line, stock: other_stock }, day, promised)
}

spec fn boxes_ordered(line: Line, day: Int, promised: Int) -> Int {
  var trial = line
  trial.reorder(day, promised: promised)
}
