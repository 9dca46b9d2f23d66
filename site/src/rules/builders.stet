// Builders, who telephone for a large lot and collect it a few days later.
import random { Rng }
import ./products { Product }
import ./proved_rules { is_fair_call }

pub const days_in_period = 28

pub type Status = waiting | declined | promised | kept | broken

// He calls on the morning of `day`, and would collect on `due`. The shopkeeper knows all of this.
pub data Call { day: Int, product: Product, units: Int, due: Int, status: Status = :waiting }

// What he pays for the lot, which is also the forfeit.
pub fn Call.price(self) -> Int { @units * @product.price * 3 / 2 }

// Whether a box that's ordered on the evening of the call would come before he does.
pub fn Call.leaves_time_to_order(self) -> Bool { @day + @product.lead <= @due }

pub fn Call.is_morning_after_forfeit(self, day: Int) -> Bool {
  @status == :broken and day == @due + 1
}

// The clock stops on the morning of a call, and on the one after a forfeit.
pub fn Call.stops_clock_on(self, day: Int) -> Bool {
  @status == :waiting or @is_morning_after_forfeit(day)
}

// What he met when he came. The call is now kept or broken, and the rest is secret until the
// review.
pub data Visit { call: Call, recorded: Int, shelf: Int }

// The call that's still to be answered, which can only be the last.
pub fn waiting_call_of(last_call: Call?) -> Call? {
  call = try last_call
  if call.status == :waiting { call } else { none }
}

// The promise of this product that's still to be settled, which can only be the last call.
pub fn promise_of(product: Product, last_call: Call?) -> Call? {
  call = try last_call
  if call.status == :promised and call.product == product { call } else { none }
}

type Dice = morning | lot

// The lines' dice have the streams from 0 up, so builders change nobody else's luck.
fn dice_for(seed: Int, period: Int, purpose: Dice) -> Rng {
  random.stream(seed, -1 - (period * Dice.all.size + Int(purpose)))
}

// The one day of this period on which a builder may call. It's in the second or third week, so he
// has collected before the period or the year is over.
pub fn morning_in(seed: Int, period: Int) -> Int {
  claim 7 <= result - 28 * period < 21

  var dice = dice_for(seed, period, :morning)
  period * days_in_period + dice.between(7, 20)
}

// The call that a shop with a desk gets on this morning, if any.
pub fn call_on(seed: Int, day: Int, on_sale: [Product]) -> Call? {
  claim (result is none) == (on_sale.is_empty() or day != morning_in(seed, day / 28))
  claim if result is some(call) { is_fair_call(call, day, on_sale) }

  period = day / days_in_period
  if day != morning_in(seed, period) or on_sale.is_empty() { return none }

  // These are in the catalog's order, so it doesn't matter which line was stocked first.
  lines = Product.all.filter(product => on_sale.has(product))
  var dice = dice_for(seed, period, :lot)
  units = dice.between(10, 24)
  due = day + dice.between(1, 7)
  Call { day, product: lines[dice.below(lines.size)], units, due }
}
