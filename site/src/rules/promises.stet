// The brief's rules, as what a step of the game may do to a shop. None of this runs. It's written
// apart from the code that it judges, so that one slip can't change both.
import ./line { Line }
import ./mistakes { Cause, Mistake }
import ./products { box_size }
import ./stock { Stock }
import ./trade { Trade }

// How many units were logged under this cause, after the mistakes in `earlier`.
pub spec fn logged(earlier: [Mistake], now: Stock, cause: Cause) -> Int {
  units(now.mistakes, cause) - units(earlier, cause)
}

spec fn units(log: [Mistake], cause: Cause) -> Int {
  log.sum(mistake => if mistake.cause == cause { mistake.units } else { 0 })
}

// The log keeps what it had, and what's added to it is dated today.
pub spec fn only_adds_to_log(earlier: [Mistake], now: Stock, day: Int) -> Bool {
  earlier.size <= now.mistakes.size and every i, mistake in now.mistakes {
    if i < earlier.size { mistake == earlier[i] } else { mistake.day == day }
  }
}

// Goods move only by a delivery, a sale or a logged mistake.
spec fn accounts_for_goods(was: Stock, now: Stock, earlier: [Mistake], trade: Trade) -> Bool {
  strayed = logged(earlier, now, :misplaced) - logged(earlier, now, :turned_up)
  lost = logged(earlier, now, :short_delivery)
    + logged(earlier, now, :stolen)
    + logged(earlier, now, :broken)
  now.shelf == was.shelf + trade.boxes_delivered * box_size - trade.sold - strayed - lost
    and now.misplaced == was.misplaced + strayed
}

// Every customer is served or missed, and nobody is missed while there are goods on the shelf.
pub spec fn serves_from_shelf(trade: Trade, customers: Int, now: Stock) -> Bool {
  trade.sold + trade.missed_unseen + trade.missed_sold_out == customers
    and trade.sold >= 0
    and trade.missed_unseen >= 0
    and trade.missed_sold_out >= 0
    and (trade.sold == customers or now.shelf == 0)
}

// All that has happened to the line's stock is this trade, and some logged mistakes.
pub spec fn has_traded(was: Line, now: Line, day: Int, trade: Trade) -> Bool {
  earlier = was.stock.mistakes
  identical(now, Line { ..was, stock: now.stock, boxes_due: now.boxes_due })
    and now.stock.counts == was.stock.counts
    and only_adds_to_log(earlier, now.stock, day)
    and accounts_for_goods(was.stock, now.stock, earlier, trade)
    and logged(earlier, now.stock, :rung_as_twin) == trade.rung_as_twin
    and logged(earlier, now.stock, :rung_for_twin) == 0
    and now.stock.recorded
      == was.stock.recorded + trade.boxes_delivered * box_size - trade.sold + trade.rung_as_twin
}
