// The rules that are proved, as what a day, a decision or an Undo may do to a shop. None of this
// runs. It's written apart from the code that it judges, so that one slip can't change both.
import ./builders { Call, Status, morning_in }
import ./decisions { Decision, bays_per_aisle, hunt_wage }
import ./line { Hunt, Line }
import ./mistakes { Cause, Mistake }
import ./products { Product, box_size, twin_of }
import ./shop { Closing, Diary, Shop, storage_percent, weekly_rent_per_bay }
import ./stock { Audit, Stock, has_same_goods }
import ./trade { Today, Trade }

// All that the shop holds about one product, whether or not it's on sale.
pub data ProductState { line: Line, diary: Diary }

pub spec fn state_of(shop: Shop, product: Product) -> ProductState {
  require has_every_line(shop)

  ProductState { line: shop.lines[Int(product)], diary: shop.diaries[Int(product)] }
}

pub spec fn has_every_line(shop: Shop) -> Bool {
  shop.lines.size == Product.all.size and shop.diaries.size == Product.all.size
}

// Each product has its own line, none is on sale twice, and each wage is charged to some line.
pub spec fn is_in_order(shop: Shop) -> Bool {
  has_every_line(shop)
    and (every product: Product { state_of(shop, product).line.product == product })
    and (every i, product in shop.on_sale {
      every j in 0..i { shop.on_sale[j] != product }
    })
    and shop.accounts.wages == shop.diaries.sum(diary => diary.wages)
}

// The shop opens with true records and nothing misplaced.
pub spec fn is_untouched(shop: Shop) -> Bool {
  shop.day == 0 and shop.year == 1 and shop.calls.is_empty() and every line in shop.lines {
    line.stock.mistakes.is_empty() and line.stock.counts.is_empty() and line.stock.misplaced == 0
  }
}

// Only the lines, their diaries and the accounts may change.
pub spec fn keeps_premises(was: Shop, now: Shop) -> Bool {
  identical(now, Shop { ..was, lines: now.lines, diaries: now.diaries, accounts: now.accounts })
}

pub spec fn touches_only(product: Product, was: Shop, now: Shop) -> Bool {
  has_every_line(was) and is_in_order(now) and keeps_premises(was, now) and every other: Product {
    other == product or identical(state_of(now, other), state_of(was, other))
  }
}

// Each line that's on sale has a fair day, and the others are left alone. Nothing is mixed up with
// a look-alike that isn't on sale.
pub spec fn is_fair_day(was: Shop, now: Shop) -> Bool {
  has_every_line(was)
    and is_in_order(now)
    and now.day == was.day + 1
    and keeps_premises(Shop { ..was, day: now.day, calls: now.calls }, now)
    and moves_calls_on(was, now)
    and takes_any_call(was, now)
    and pays_by_the_books(was, now)
    and (every product: Product {
      was.on_sale.has(product) or identical(state_of(now, product), state_of(was, product))
    })
    and (every product in was.on_sale {
      sells_twin_of(was, product) or mixed_up(now, product) == 0
    })
    and every product in was.on_sale {
      is_fair_day_for(
        state_of(was, product),
        state_of(now, product),
        was.day,
        customers(was, product),
        mixed_up_by_twin(now, product),
        promise_for(was, product),
      )
    }
}

// A day's money goes by the till, the orders and the records, so it can't hint at a shelf. Wages
// are left to `pays_for_any_count`.
pub spec fn pays_by_the_books(was: Shop, now: Shop) -> Bool {
  require has_every_line(was) and has_every_line(now)

  (before, after) = (was.accounts, now.accounts)
  takings = was.on_sale.sum(product => rung_up_for(now, product))
  invoices = was.on_sale.sum(product => invoiced_for(was, product))
  book_value = now.lines.sum(line => max(line.stock.recorded, 0) * line.product.cost)
  (rent, storage) = if now.day % 7 == 0 {
    (was.bays * weekly_rent_per_bay, (book_value * storage_percent + 99) / 100)
  } else {
    (0, 0)
  }

  after.sales == before.sales + takings + settled_as(:kept, was, now)
    and after.forfeits == before.forfeits + settled_as(:broken, was, now)
    and after.purchases == before.purchases + invoices
    and after.rent == before.rent + rent
    and after.storage == before.storage + storage
    and after.opening_cash == before.opening_cash
    and after.investment == before.investment
}

// This leaves out a builder's lot, which has its own price.
pub spec fn rung_up_for(now: Shop, product: Product) -> Int {
  require has_every_line(now)

  closing = state_of(now, product).diary.closings.last() else return 0
  product.price * (closing.rung_up - lot_taken(closing.trade))
}

pub spec fn invoiced_for(was: Shop, product: Product) -> Int {
  require has_every_line(was)

  product.cost * box_size * state_of(was, product).line.boxes_due.count(due => due <= was.day)
}

// `from_twin` is how many of the look-alike's sales were rung up as this line's.
pub spec fn is_fair_day_for(
  was: ProductState,
  now: ProductState,
  day: Int,
  customers: Int,
  from_twin: Int,
  promise: Call?,
) -> Bool {
  opaque
  closing = now.diary.closings.last() else return false
  trade = closing.trade
  stock = now.line.stock
  earlier: [Mistake] = if was_counted(was, now) { [] } else { was.line.stock.mistakes }
  opening_record = if was_counted(was, now) {
    was.line.stock.shelf
  } else {
    was.line.stock.recorded
  }

  pays_for_any_count(was, now, day, 0)
    and trade.boxes_delivered == was.line.boxes_due.count(due => due <= day)
    and only_adds_to_log(earlier, stock, day)
    and accounts_for_goods(was.line.stock, stock, earlier, trade)
    and serves_builder_first(trade, promise, day, opening_record, stock)
    and serves_from_shelf(trade, customers, stock)
    and tells_misses_apart(trade, stock.recorded + from_twin)
    and logged(earlier, stock, :rung_as_twin) == trade.rung_as_twin
    and logged(earlier, stock, :rung_for_twin) == from_twin
    and closing.rung_up == lot_taken(trade) + trade.sold - trade.rung_as_twin + from_twin
    and stock.recorded == opening_record + trade.boxes_delivered * box_size - closing.rung_up
    and orders_from_record(
      now.line,
      was.line.boxes_due.filter(due => due > day),
      day,
      closing.boxes_ordered,
      still_promised(promise, day),
    )
    and is_written_up(was, now, day, closing)
}

pub spec fn customers(shop: Shop, product: Product) -> Int {
  Today { seed: shop.seed, day: shop.day, gear: shop.gear }.customers_for(product)
}

pub spec fn sells_twin_of(shop: Shop, product: Product) -> Bool {
  twin_of(product) is some(twin) and shop.on_sale.has(twin)
}

// How many of this line's sales were rung up as its look-alike, on the day that has just ended.
pub spec fn mixed_up(shop: Shop, product: Product) -> Int {
  require has_every_line(shop)

  state_of(shop, product).diary.closings.last()?.trade.rung_as_twin else 0
}

pub spec fn mixed_up_by_twin(shop: Shop, product: Product) -> Int {
  require has_every_line(shop)

  if twin_of(product) is some(twin) and shop.on_sale.has(twin) { mixed_up(shop, twin) } else { 0 }
}

// How many units were logged under this cause, after the mistakes in `earlier`.
pub spec fn logged(earlier: [Mistake], now: Stock, cause: Cause) -> Int {
  units(now.mistakes, cause) - units(earlier, cause)
}

spec fn units(log: [Mistake], cause: Cause) -> Int {
  log.sum(mistake => if mistake.cause == cause { mistake.units } else { 0 })
}

// The log keeps what it had, and what's added to it is dated today.
pub spec fn only_adds_to_log(earlier: [Mistake], now: Stock, day: Int) -> Bool {
  earlier.size <= now.mistakes.size and every i, mistake in now.mistakes {
    if i < earlier.size { mistake == earlier[i] } else { mistake.day == day }
  }
}

// Goods move only by a delivery, a sale or a logged mistake.
pub spec fn accounts_for_goods(was: Stock, now: Stock, earlier: [Mistake], trade: Trade) -> Bool {
  strayed = logged(earlier, now, :misplaced) - logged(earlier, now, :turned_up)
  lost = logged(earlier, now, :short_delivery)
    + logged(earlier, now, :stolen)
    + logged(earlier, now, :broken)
  now.shelf
      == was.shelf
        + trade.boxes_delivered * box_size
        - lot_taken(trade)
        - trade.sold
        - strayed
        - lost
    and now.misplaced == was.misplaced + strayed
}

// Every customer is served or missed, and nobody is missed while there are goods on the shelf.
pub spec fn serves_from_shelf(trade: Trade, customers: Int, now: Stock) -> Bool {
  trade.sold + trade.missed_unseen + trade.missed_sold_out == customers
    and trade.sold >= 0
    and trade.missed_unseen >= 0
    and trade.missed_sold_out >= 0
    and (trade.sold == customers or now.shelf == 0)
}

// A miss is unseen just when the computer showed stock. `recorded` is the record once the line's
// own sales have been rung up.
pub spec fn tells_misses_apart(trade: Trade, recorded: Int) -> Bool {
  if recorded > 0 { trade.missed_sold_out == 0 } else { trade.missed_unseen == 0 }
}

// The fewest boxes are ordered that lift the record, with what's on its way and without what's
// promised, above the level.
pub spec fn orders_from_record(
  now: Line,
  on_its_way: [Int],
  day: Int,
  boxes: Int,
  promised: Int,
) -> Bool {
  expected = now.stock.recorded - promised + on_its_way.size * box_size
  boxes >= 0
    and expected + boxes * box_size > now.level
    and (boxes == 0 or expected + (boxes - 1) * box_size <= now.level)
    and now.boxes_due.size == on_its_way.size + boxes
    and every i, due in now.boxes_due {
      due == if i < on_its_way.size { on_its_way[i] } else { day + now.product.lead }
    }
}

// The diary gains a true closing, and the line's dates go by the till and the record.
pub spec fn is_written_up(
  was: ProductState,
  now: ProductState,
  day: Int,
  closing: Closing,
) -> Bool {
  quiet_since = if closing.rung_up > 0 { day + 1 } else { was.line.quiet_since }
  last_sold_out = if closing.audit.recorded <= 0 { some(day) } else { was.line.last_sold_out }
  now.diary.closings == was.diary.closings + [closing]
    and is_true_of(closing.audit, now.line.stock, day)
    and closing.misplaced == now.line.stock.misplaced
    and identical(now.line, Line {
      ..was.line,
      stock: now.line.stock,
      boxes_due: now.line.boxes_due,
      quiet_since,
      last_sold_out,
    })
}

spec fn is_true_of(audit: Audit, stock: Stock, day: Int) -> Bool {
  audit.day == day
    and audit.recorded == stock.recorded
    and audit.shelf == stock.shelf
    and audit.mistakes == stock.mistakes
}

pub spec fn was_counted(was: ProductState, now: ProductState) -> Bool {
  now.line.stock.counts.size > was.line.stock.counts.size
}

// Either there was no count, or there was one, which was paid for and left a true slip.
pub spec fn pays_for_any_count(
  was: ProductState,
  now: ProductState,
  day: Int,
  other_wages: Int,
) -> Bool {
  counts = now.line.stock.counts
  if was_counted(was, now) {
    slip = counts[counts.size - 1]
    counts == was.line.stock.counts + [slip]
      and is_true_of(slip, was.line.stock, day)
      and now.diary.count_days == was.diary.count_days + [day]
      and now.diary.wages == was.diary.wages + other_wages + was.line.product.wage
  } else {
    counts == was.line.stock.counts
      and now.diary.count_days == was.diary.count_days
      and now.diary.wages == was.diary.wages + other_wages
  }
}

// A count corrects the record, and does nothing else.
pub spec fn is_fair_count(was: ProductState, now: ProductState, day: Int) -> Bool {
  opaque
  stock = now.line.stock
  was_counted(was, now)
    and pays_for_any_count(was, now, day, 0)
    and stock.recorded == stock.shelf
    and stock.mistakes.is_empty()
    and has_same_goods(was.line.stock, stock)
    and identical(now.line, Line { ..was.line, stock })
    and now.diary.closings == was.diary.closings
}

// Only a count, a hunt or a clearance moves a record or any goods, and only those of its own line.
pub spec fn is_fair_decision(was: Shop, now: Shop, decision: Decision) -> Bool {
  year = if decision is :next_year { was.year + 1 } else { was.year }
  has_every_line(was)
    and is_in_order(now)
    and now.seed == was.seed
    and now.day == was.day
    and now.year == year
    and does_just_as_asked(was, now, decision)
    and answers_only_a_waiting_call(was, now, decision)
    and every product: Product {
      (before, after) = (state_of(was, product), state_of(now, product))
      match decision {
        :count(chosen) if chosen == product => is_fair_count(before, after, was.day)
        :hunt(chosen) if chosen == product => is_fair_hunt(before, after, was.day)
        :drop_line(chosen) if chosen == product => is_fair_clearance(before, after, was.day)
        :next_year => identical(after, ProductState { line: before.line, diary: Diary {} })
        else => moves_nothing(before, after)
      }
    }
}

// A decision sets what it names, and leaves the shopkeeper's other choices as they were.
spec fn does_just_as_asked(was: Shop, now: Shop, decision: Decision) -> Bool {
  require has_every_line(was) and has_every_line(now)

  now.bays == was.bays + (if decision is :extend { bays_per_aisle } else { 0 })
    and (if decision is :buy(gear) { now.gear == was.gear + [gear] } else { now.gear == was.gear })
    and every product: Product {
      (before, after) = (state_of(was, product).line, state_of(now, product).line)
      level = if decision is :set_level(chosen, to) and chosen == product {
        to
      } else {
        before.level
      }

      round = if decision is :set_round(chosen, to) and chosen == product {
        to
      } else {
        before.round
      }

      is_on_sale = decision == :open_line(product)
        or (was.on_sale.has(product) and decision != :drop_line(product))
      after.level == level and after.round == round and now.on_sale.has(product) == is_on_sale
    }
}

spec fn moves_nothing(was: ProductState, now: ProductState) -> Bool {
  identical(now.line.stock, was.line.stock)
    and now.line.boxes_due == was.line.boxes_due
    and now.line.last_hunt == was.line.last_hunt
    and identical(now.diary, was.diary)
}

// The line has been counted today, and the goods that have moved since then are on its record.
spec fn follows_a_count(was: ProductState, now: ProductState, day: Int, other_wages: Int) -> Bool {
  stock = now.line.stock
  pays_for_any_count(was, now, day, other_wages)
    and stock.counts.last()?.day == day
    and now.diary.closings == was.diary.closings
    and if was_counted(was, now) {
      stock.mistakes.is_empty()
    } else {
      stock.mistakes == was.line.stock.mistakes
    }
}

// A hunt is paid for, and shelves just what was misplaced.
pub spec fn is_fair_hunt(was: ProductState, now: ProductState, day: Int) -> Bool {
  found = was.line.stock.misplaced
  follows_a_count(was, now, day, hunt_wage)
    and now.line.stock.shelf == was.line.stock.shelf + found
    and now.line.stock.misplaced == 0
    and identical(now.line, Line {
      ..was.line,
      stock: now.line.stock,
      last_hunt: Hunt { day, found },
    })
}

// Dropping a line empties its shelf and cancels its orders. Its lost boxes stay lost.
pub spec fn is_fair_clearance(was: ProductState, now: ProductState, day: Int) -> Bool {
  follows_a_count(was, now, day, 0)
    and now.line.stock.shelf == 0
    and now.line.stock.misplaced == was.line.stock.misplaced
    and identical(now.line, Line { ..was.line, stock: now.line.stock, boxes_due: [] })
}

// The promise of this product that hasn't been settled yet.
pub spec fn promise_for(shop: Shop, product: Product) -> Call? {
  call = try shop.calls.last()
  if call.product == product and call.status == :promised { call } else { none }
}

// On the evening of his own day, he has been.
pub spec fn still_promised(promise: Call?, day: Int) -> Int {
  if promise is some(call) and call.due != day { call.units } else { 0 }
}

pub spec fn lot_taken(trade: Trade) -> Int {
  if trade.visit is some(visit) and visit.call.status == :kept { visit.call.units } else { 0 }
}

// A builder comes just on the day of a promise. He meets the day's deliveries and mishaps, and all
// that the customers went on to buy, and he's served just if that shelf holds the whole lot.
pub spec fn serves_builder_first(
  trade: Trade,
  promise: Call?,
  day: Int,
  opening_record: Int,
  now: Stock,
) -> Bool {
  if promise?.due != day { return trade.visit is none }
  promise is some(call)
    and trade.visit is some(visit)
    and visit.shelf == now.shelf + trade.sold + lot_taken(trade)
    and visit.recorded == opening_record + trade.boxes_delivered * box_size
    and visit.call
      == Call { ..call, status: if visit.shelf >= call.units { :kept } else { :broken } }
}

// The day leaves the last call with this status, and the ones before it as they were.
pub spec fn moves_calls_on(was: Shop, now: Shop) -> Bool {
  require has_every_line(now)

  was.calls.size <= now.calls.size and every i, call in was.calls {
    now.calls[i] == if i < was.calls.size - 1 { call } else { call_by_night(call, was, now) }
  }
}

pub spec fn call_by_night(call: Call, was: Shop, now: Shop) -> Call {
  require has_every_line(now)

  if call.status == :waiting { return Call { ..call, status: :declined } }
  if not was.on_sale.has(call.product) { return call }
  state_of(now, call.product).diary.closings.last()?.trade.visit?.call else call
}

// The price of a promise that has just ended in this way, or else nothing.
pub spec fn settled_as(status: Status, was: Shop, now: Shop) -> Int {
  call = was.calls.last() else return 0
  if call.status == :promised and now.calls.get(was.calls.size - 1)?.status == status {
    3 * call.units * call.product.price / 2
  } else {
    0
  }
}

// There's a new call just on a period's own morning, if there's a desk and something on sale.
pub spec fn takes_any_call(was: Shop, now: Shop) -> Bool {
  if was.gear.has(:builders_desk)
      and not was.on_sale.is_empty()
      and now.day == morning_in(was.seed, now.day / 28) {
    now.calls.size == was.calls.size + 1
      and now.calls.last() is some(call)
      and is_fair_call(call, now.day, was.on_sale)
  } else {
    now.calls.size == was.calls.size
  }
}

pub spec fn is_fair_call(call: Call, day: Int, on_sale: [Product]) -> Bool {
  call.day == day
    and call.status == :waiting
    and on_sale.has(call.product)
    and 10 <= call.units <= 24
    and 1 <= call.due - day <= 7
    and 7 <= day % 28 < 21
}

// An answer is final, and a line can't be dropped from under a promise.
pub spec fn answers_only_a_waiting_call(was: Shop, now: Shop, decision: Decision) -> Bool {
  waiting = if was.calls.last()?.status == :waiting { was.calls.last() } else { none }
  answer: Status = match decision {
    :promise => :promised
    :decline => :declined
    :drop_line(product) if waiting?.product == product => :declined
    :drop_line(product) => return now.calls == was.calls and promise_for(was, product) is none
    else => return now.calls == was.calls
  }

  waiting is some(call)
    and now.calls == was.calls[..was.calls.size - 1] + [Call { ..call, status: answer }]
}

// No promise is left open past its day or settled before it, and none is lost behind a later call.
pub spec fn has_no_loose_ends(shop: Shop) -> Bool {
  opaque
  every i, call in shop.calls {
    is_open = i == shop.calls.size - 1 and shop.on_sale.has(call.product)
    call.day == morning_in(shop.seed, call.day / 28)
      and 0 <= call.day <= shop.day
      and call.day < call.due
      and call.due / 28 == call.day / 28
      and match call.status {
        :waiting => is_open and shop.day == call.day
        :promised => is_open and shop.day <= call.due
        :kept | :broken => shop.day > call.due
        :declined => true
      }
  }
}

// No record has been corrected, and there's no new slip, hunt or clearance to learn a shelf from.
pub spec fn nobody_has_looked(was: Shop, now: Shop) -> Bool {
  has_every_line(was)
    and has_every_line(now)
    and now.accounts.purchases == was.accounts.purchases
    and every product: Product {
      moves_nothing(state_of(was, product), state_of(now, product))
    }
}
