// The proof that a day is fair: what each of its stages does, and that together they keep the
// promises. To see what's proved, read promises.stet instead.
import ./line { Line }
import ./products { Product, box_size, twin_of }
import ./promises {
  Bay, accounts_for_goods, bay, customers, is_fair_count, is_fair_day, is_fair_day_for, is_in_order,
  is_written_up, keeps_premises, logged, mixed_up, mixed_up_by_twin, only_adds_to_log,
  orders_from_record, pays_for_any_count, sells_twin_of, serves_from_shelf, tells_misses_apart,
  was_counted,
}
import ./shop { Shop }
import ./trade { Trade }

// All that has happened to the line's stock is this trade, and some logged mistakes.
pub spec fn has_traded(was: Line, now: Line, day: Int, trade: Trade) -> Bool {
  earlier = was.stock.mistakes
  identical(now, Line { ..was, stock: now.stock, boxes_due: now.boxes_due })
    and now.stock.counts == was.stock.counts
    and only_adds_to_log(earlier, now.stock, day)
    and accounts_for_goods(was.stock, now.stock, earlier, trade)
    and logged(earlier, now.stock, :rung_as_twin) == trade.rung_as_twin
    and logged(earlier, now.stock, :rung_for_twin) == 0
    and now.stock.recorded
      == was.stock.recorded + trade.boxes_delivered * box_size - trade.sold + trade.rung_as_twin
}

pub spec fn has_opened(was: Line, now: Line, day: Int, customers: Int, trade: Trade) -> Bool {
  opaque
  has_traded(was, now, day, trade)
    and serves_from_shelf(trade, customers, now.stock)
    and tells_misses_apart(trade, now.stock.recorded)
    and trade.boxes_delivered == was.boxes_due.count(due => due <= day)
    and now.boxes_due == was.boxes_due.filter(due => due > day)
}

pub spec fn has_closed(was: Bay, now: Bay, day: Int, trade: Trade, from_twin: Int) -> Bool {
  opaque
  closing = now.diary.closings.last() else return false
  earlier = was.line.stock.mistakes
  stock = now.line.stock
  is_written_up(was, now, day, closing)
    and closing.trade == trade
    and not was_counted(was, now)
    and pays_for_any_count(was, now, day, 0)
    and only_adds_to_log(earlier, stock, day)
    and accounts_for_goods(was.line.stock, stock, earlier, Trade {})
    and stock.shelf == was.line.stock.shelf
    and logged(earlier, stock, :rung_as_twin) == 0
    and logged(earlier, stock, :rung_for_twin) == from_twin
    and closing.rung_up == trade.sold - trade.rung_as_twin + from_twin
    and stock.recorded == was.line.stock.recorded - from_twin
    and orders_from_record(now.line, was.line.boxes_due, day, closing.boxes_ordered)
}

// In these three, `done` has the lines that the stage has reached.
pub spec fn has_made_rounds(was: Shop, now: Shop, done: [Product]) -> Bool {
  is_in_order(was) and is_in_order(now) and every product: Product {
    identical(bay(now, product), bay(was, product))
      or (done.has(product) and is_fair_count(bay(was, product), bay(now, product), was.day))
  }
}

pub spec fn has_opened_lines(
  was: Shop,
  now: Shop,
  done: [Product],
  trades: Map<Product, Trade>,
) -> Bool {
  is_in_order(was)
    and is_in_order(now)
    and identical(now.diaries, was.diaries)
    and every product: Product {
      if done.has(product) {
        trades.get(product) is some(trade)
          and has_opened(
            bay(was, product).line,
            bay(now, product).line,
            was.day,
            customers(was, product),
            trade,
          )
          and trade.rung_as_twin >= 0
          and (sells_twin_of(was, product) or trade.rung_as_twin == 0)
      } else {
        not trades.has(product) and identical(bay(now, product), bay(was, product))
      }
    }
}

pub spec fn has_closed_lines(
  was: Shop,
  now: Shop,
  done: [Product],
  trades: Map<Product, Trade>,
) -> Bool {
  is_in_order(was) and is_in_order(now) and every product: Product {
    if done.has(product) {
      trades.get(product) is some(trade)
        and has_closed(
          bay(was, product),
          bay(now, product),
          was.day,
          trade,
          twins_share(trades, product),
        )
        and mixed_up(now, product) == trade.rung_as_twin
    } else {
      identical(bay(now, product), bay(was, product))
    }
  }
}

spec fn twins_share(trades: Map<Product, Trade>, product: Product) -> Int {
  if twin_of(product) is some(twin) and trades.get(twin) is some(trade) {
    trade.rung_as_twin
  } else {
    0
  }
}

proof fn stages_make_a_day_for(
  dawn: Bay,
  morning: Bay,
  evening: Bay,
  night: Bay,
  day: Int,
  customers: Int,
  trade: Trade,
  from_twin: Int,
) {
  require identical(morning, dawn) or is_fair_count(dawn, morning, day)
  require has_opened(morning.line, evening.line, day, customers, trade)
  require identical(evening.diary, morning.diary)
  require has_closed(evening, night, day, trade, from_twin)
  claim is_fair_day_for(dawn, night, day, customers, from_twin)
}

pub proof fn stages_make_a_day(
  dawn: Shop,
  morning: Shop,
  evening: Shop,
  night: Shop,
  trades: Map<Product, Trade>,
) {
  require is_in_order(dawn) and is_in_order(morning) and is_in_order(evening) and is_in_order(night)
  require keeps_premises(dawn, morning) and keeps_premises(morning, evening)
  require night.day == dawn.day + 1 and keeps_premises(Shop { ..evening, day: night.day }, night)
  require has_made_rounds(dawn, morning, dawn.on_sale)
  require has_opened_lines(morning, evening, morning.on_sale, trades)
  require has_closed_lines(evening, night, evening.on_sale, trades)
  claim is_fair_day(dawn, night)

  prove every product in dawn.on_sale {
    is_fair_day_for(
      bay(dawn, product),
      bay(night, product),
      dawn.day,
      customers(dawn, product),
      mixed_up_by_twin(night, product),
    )
  } by {
    stages_make_a_day_for(
      bay(dawn, product),
      bay(morning, product),
      bay(evening, product),
      bay(night, product),
      dawn.day,
      customers(dawn, product),
      trades[product],
      twins_share(trades, product),
    )
  }
}
