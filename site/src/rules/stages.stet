// The proof that a day is fair: what each of its stages does, and that together they keep the
// rules. To see what's proved, read proved_rules.stet instead.
import ./accounts { Accounts }
import ./builders { Call }
import ./line { Line }
import ./products { Product, box_size, twin_of }
import ./proved_rules {
  ProductState, accounts_for_goods, customers, has_every_line, invoiced_for, is_fair_count,
  is_fair_day, is_fair_day_for, is_in_order, is_written_up, keeps_premises, logged, lot_taken,
  mixed_up, mixed_up_by_twin, only_adds_to_log, orders_from_record, pays_for_any_count, promise_for,
  rung_up_for, sells_twin_of, serves_builder_first, serves_from_shelf, state_of, still_promised,
  takes_any_call, tells_misses_apart, was_counted,
}
import ./shop { Shop, storage_percent, weekly_rent_per_bay }
import ./trade { Trade }

// All that has happened to the line's stock is this trade, and some logged mistakes.
pub spec fn has_traded(was: Line, now: Line, day: Int, trade: Trade) -> Bool {
  earlier = was.stock.mistakes
  identical(now, Line { ..was, stock: now.stock, boxes_due: now.boxes_due })
    and now.stock.counts == was.stock.counts
    and only_adds_to_log(earlier, now.stock, day)
    and accounts_for_goods(was.stock, now.stock, earlier, trade)
    and logged(earlier, now.stock, :rung_as_twin) == trade.rung_as_twin
    and logged(earlier, now.stock, :rung_for_twin) == 0
    and now.stock.recorded
      == was.stock.recorded
        + trade.boxes_delivered * box_size
        - lot_taken(trade)
        - trade.sold
        + trade.rung_as_twin
}

pub spec fn has_opened(
  was: Line,
  now: Line,
  day: Int,
  customers: Int,
  trade: Trade,
  promise: Call?,
) -> Bool {
  opaque
  has_traded(was, now, day, trade)
    and serves_builder_first(trade, promise, day, was.stock.recorded, now.stock)
    and serves_from_shelf(trade, customers, now.stock)
    and tells_misses_apart(trade, now.stock.recorded)
    and trade.boxes_delivered == was.boxes_due.count(due => due <= day)
    and now.boxes_due == was.boxes_due.filter(due => due > day)
}

pub spec fn has_closed(
  was: ProductState,
  now: ProductState,
  day: Int,
  trade: Trade,
  from_twin: Int,
  promised: Int,
) -> Bool {
  opaque
  closing = now.diary.closings.last() else return false
  earlier = was.line.stock.mistakes
  stock = now.line.stock
  is_written_up(was, now, day, closing)
    and closing.trade == trade
    and not was_counted(was, now)
    and pays_for_any_count(was, now, day, 0)
    and only_adds_to_log(earlier, stock, day)
    and accounts_for_goods(was.line.stock, stock, earlier, Trade {})
    and stock.shelf == was.line.stock.shelf
    and logged(earlier, stock, :rung_as_twin) == 0
    and logged(earlier, stock, :rung_for_twin) == from_twin
    and closing.rung_up == lot_taken(trade) + trade.sold - trade.rung_as_twin + from_twin
    and stock.recorded == was.line.stock.recorded - from_twin
    and orders_from_record(now.line, was.line.boxes_due, day, closing.boxes_ordered, promised)
}

pub spec fn pays_only_wages(was: Shop, now: Shop) -> Bool {
  now.accounts == Accounts { ..was.accounts, wages: now.accounts.wages }
}

// In these three, `done` has the lines that the stage has reached.
pub spec fn has_made_rounds(was: Shop, now: Shop, done: [Product]) -> Bool {
  is_in_order(was) and is_in_order(now) and pays_only_wages(was, now) and every product: Product {
    identical(state_of(now, product), state_of(was, product))
      or (done.has(product)
        and is_fair_count(state_of(was, product), state_of(now, product), was.day))
  }
}

pub spec fn has_opened_lines(
  was: Shop,
  now: Shop,
  done: [Product],
  trades: Map<Product, Trade>,
) -> Bool {
  is_in_order(was)
    and is_in_order(now)
    and identical(now.diaries, was.diaries)
    and now.accounts == was.accounts
    and every product: Product {
      if done.has(product) {
        trades.get(product) is some(trade)
          and has_opened(
            state_of(was, product).line,
            state_of(now, product).line,
            was.day,
            customers(was, product),
            trade,
            promise_for(was, product),
          )
          and trade.rung_as_twin >= 0
          and (sells_twin_of(was, product) or trade.rung_as_twin == 0)
      } else {
        not trades.has(product) and identical(state_of(now, product), state_of(was, product))
      }
    }
}

// The last call has lapsed, or is as its builder left it, and his money is booked.
pub spec fn has_closed_desk(was: Shop, now: Shop, trades: Map<Product, Trade>) -> Bool {
  call = was.calls.last() else return identical(now, was)
  visited = trades.get(call.product)?.visit?.call
  status = visited?.status else (if call.status == :waiting { :declined } else { call.status })
  price = if visited is some(it) { 3 * it.units * it.product.price / 2 } else { 0 }
  (before, after) = (was.accounts, now.accounts)
  identical(now, Shop { ..was, calls: now.calls, accounts: after })
    and now.calls == was.calls[..was.calls.size - 1] + [Call { ..call, status }]
    and after == Accounts { ..before, sales: after.sales, forfeits: after.forfeits }
    and after.sales == before.sales + (if status == :kept { price } else { 0 })
    and after.forfeits == before.forfeits + (if status == :kept { 0 } else { price })
}

pub spec fn has_closed_lines(
  was: Shop,
  now: Shop,
  done: [Product],
  trades: Map<Product, Trade>,
) -> Bool {
  is_in_order(was) and is_in_order(now) and every product: Product {
    if done.has(product) {
      trades.get(product) is some(trade)
        and has_closed(
          state_of(was, product),
          state_of(now, product),
          was.day,
          trade,
          twins_share(trades, product),
          promise_for(was, product)?.units else 0,
        )
        and mixed_up(now, product) == trade.rung_as_twin
    } else {
      identical(state_of(now, product), state_of(was, product))
    }
  }
}

// The accounts have gained these sales and purchases, and nothing else.
pub spec fn has_booked(was: Accounts, now: Accounts, sales: Int, purchases: Int) -> Bool {
  now == Accounts { ..was, sales: now.sales, purchases: now.purchases }
    and now.sales == was.sales + sales
    and now.purchases == was.purchases + purchases
}

pub spec fn has_booked_trades(
  was: Accounts,
  now: Accounts,
  done: [Product],
  trades: Map<Product, Trade>,
) -> Bool {
  has_booked(was, now, done.sum(it => sold_for(trades, it)), done.sum(it => bought_for(trades, it)))
}

spec fn sold_for(trades: Map<Product, Trade>, product: Product) -> Int {
  product.price * (trades.get(product)?.sold else 0)
}

spec fn bought_for(trades: Map<Product, Trade>, product: Product) -> Int {
  product.cost * box_size * (trades.get(product)?.boxes_delivered else 0)
}

// What one look-alike loses at the till the other gains, so the till's total is what was sold.
proof fn mix_ups_cancel_out(products: [Product], night: Shop, trades: Map<Product, Trade>) {
  require has_every_line(night)
  require every i, product in products {
    every j in 0..i { products[j] != product }
  }

  require every product in products {
    if twin_of(product) is some(twin) and products.has(twin) {
      rung_up_for(night, product) + rung_up_for(night, twin)
        == sold_for(trades, product) + sold_for(trades, twin)
    } else {
      rung_up_for(night, product) == sold_for(trades, product)
    }
  }

  claim products.sum(it => rung_up_for(night, it)) == products.sum(it => sold_for(trades, it))
  decreases products.size

  last = products.last() else return
  rest = products[..products.size - 1]
  if twin_of(last) is some(twin) and rest.find(twin) is some(at) {
    others = rest.without(at)
    prove every it: Product {
      others.has(it) == (products.has(it) and it != last and it != twin)
    }

    mix_ups_cancel_out(others, night, trades)
    sum_without(rest, at, it => rung_up_for(night, it))
    sum_without(rest, at, it => sold_for(trades, it))
  } else {
    mix_ups_cancel_out(rest, night, trades)
  }
}

spec fn twins_share(trades: Map<Product, Trade>, product: Product) -> Int {
  if twin_of(product) is some(twin) and trades.get(twin) is some(trade) {
    trade.rung_as_twin
  } else {
    0
  }
}

spec fn pays_any_bills(was: Accounts, now: Shop) -> Bool {
  book_value = now.lines.sum(line => max(line.stock.recorded, 0) * line.product.cost)
  if now.day % 7 != 0 { return now.accounts == was }
  now.accounts == Accounts { ..was, rent: now.accounts.rent, storage: now.accounts.storage }
    and now.accounts.rent == was.rent + now.bays * weekly_rent_per_bay
    and now.accounts.storage == was.storage + (book_value * storage_percent + 99) / 100
}

proof fn stages_make_a_day_for(
  dawn: ProductState,
  morning: ProductState,
  evening: ProductState,
  night: ProductState,
  day: Int,
  customers: Int,
  trade: Trade,
  from_twin: Int,
  promise: Call?,
) {
  require identical(morning, dawn) or is_fair_count(dawn, morning, day)
  require has_opened(morning.line, evening.line, day, customers, trade, promise)
  require identical(evening.diary, morning.diary)
  require has_closed(evening, night, day, trade, from_twin, still_promised(promise, day))
  claim is_fair_day_for(dawn, night, day, customers, from_twin, promise)
}

pub proof fn stages_make_a_day(
  dawn: Shop,
  morning: Shop,
  evening: Shop,
  settled: Shop,
  booked: Accounts,
  night: Shop,
  trades: Map<Product, Trade>,
) {
  require is_in_order(dawn) and is_in_order(morning) and is_in_order(evening) and is_in_order(night)
  require keeps_premises(dawn, morning) and keeps_premises(morning, evening)
  require night.day == dawn.day + 1
    and keeps_premises(Shop { ..settled, day: night.day, calls: night.calls }, night)
  require takes_any_call(settled, night) and night.calls[..settled.calls.size] == settled.calls
  require has_made_rounds(dawn, morning, dawn.on_sale)
  require has_opened_lines(morning, evening, morning.on_sale, trades)
  require has_closed_desk(evening, settled, trades)
  require has_closed_lines(settled, night, evening.on_sale, trades)
  require has_booked_trades(settled.accounts, booked, evening.on_sale, trades)
  require pays_any_bills(booked, night)
  claim is_fair_day(dawn, night)

  mix_ups_cancel_out(dawn.on_sale, night, trades)
  sum_same(dawn.on_sale, it => invoiced_for(dawn, it), it => bought_for(trades, it))
  prove every product in dawn.on_sale {
    is_fair_day_for(
      state_of(dawn, product),
      state_of(night, product),
      dawn.day,
      customers(dawn, product),
      mixed_up_by_twin(night, product),
      promise_for(dawn, product),
    )
  } by {
    stages_make_a_day_for(
      state_of(dawn, product),
      state_of(morning, product),
      state_of(evening, product),
      state_of(night, product),
      dawn.day,
      customers(dawn, product),
      trades[product],
      twins_share(trades, product),
      promise_for(dawn, product),
    )
  }
}
