// When builders call, what they want, and what comes of an answer.
import ./books { books_of }
import ./calendar { date }
import ./decisions { Decision, carry_out, is_allowed }
import ./game { Game }
import ./line { Line }
import ./mistakes { Cause, Mistake, gap }
import ./outcome { Outcome, outcome_of }
import ./sample_games { count_every_line, game_with }
import ./shop { Closing, Shop }
import ./stock { Stock }
import ./trade { Today, open_doors }

test "a desk brings thirteen calls a year, and changes nothing else but the cash" (seed: Int) {
  set_time_limit(120s)
  var game = game_with(:builders_desk, seed: seed), plain = Game(seed)
  for _ in 0..364 {
    game.pass_days(1)
    plain.pass_days(1)
    expect game.shop.lines == plain.shop.lines
    expect game.shop.accounts.cash() == plain.shop.accounts.cash() - 2000
  }

  calls = game.shop.calls
  expect calls.size == 13 and plain.shop.calls.is_empty()
  expect calls.all(call => call.status == :declined)
  expect [7, 20, 343, 356].map(date) == ["Jan 8", "Jan 21", "Dec 10", "Dec 23"]
  for period, call in calls { expect 7 <= call.day - 28 * period <= 20 }
}

test "neither counting nor the order of the bays changes a call" (seed: Int) {
  set_time_limit(120s)
  var idle = game_with(:builders_desk, seed: seed), busy = game_with(:builders_desk, seed: seed)
  busy.decide(:drop_line(:hinges))
  busy.decide(:open_line(:hinges))
  count_every_line(edit busy, :weekly)
  idle.pass_days(364)
  busy.pass_days(364)
  expect busy.shop.on_sale.last() == :hinges and busy.shop.calls == idle.shop.calls
}

test "a call needs the day before to have closed with a desk, and something on sale" {
  (has_desk, has_line) = (each(false, true), each(false, true))
  var shop = Shop { ..Shop(1), on_sale: [] }
  while shop.day < morning_in(1, 0) - 1 { shop.pass_day() }
  if has_desk { carry_out(edit shop, :buy(:builders_desk)) }
  if has_line { carry_out(edit shop, :open_line(:pots)) }
  shop.pass_day()

  // By the morning itself, it's too late.
  if not has_desk { carry_out(edit shop, :buy(:builders_desk)) }
  carry_out(edit shop, :open_line(:bulbs))
  while shop.day < 28 { shop.pass_day() }
  expect shop.calls.map(call => call.product) == if has_desk and has_line { [:pots] } else { [] }
}

// Whether these are just the numbers from `low` to `high`, each about as often as the others.
fn is_even(drawn: [Int], low: Int, high: Int) -> Bool {
  share = drawn.size / (high - low + 1)
  drawn.all(it => low <= it <= high)
    and List
      .filled_by(high - low + 1, i => drawn.count(it => it == low + i))
      .all(hits => (hits - share).pow(2) <= 16 * share)
}

test "the morning, line, amount and delay are drawn evenly" {
  set_time_limit(120s)
  lines: List<Product> = [:drills, :hinges, :pots]
  calls = List.filled_by(200 * 1820, i => call_on(i / 1820, i % 1820, lines)).filter_map(it => it)
  expect calls.size == 200 * 65
  expect is_even(calls.map(it => it.day % 28), 7, 20)
  expect is_even(calls.map(it => lines.find(it.product) else -1), 0, 2)
  expect is_even(calls.map(it => it.units), 10, 24)
  expect is_even(calls.map(it => it.due - it.day), 1, 7)

  // None of them follows from another.
  expect is_even(calls.map(it => (it.day % 28 - 7) * 15 + it.units - 10), 0, 14 * 15 - 1)
}

test "his price is one and a half times the shelf's, rounded down" {
  (product, units, price) = each(
    (Product.faucets, 15, 1620),
    (Product.short_screws, 11, 148),
    (Product.hinges, 12, 252),
    (Product.white_paint, 10, 540),
    (Product.padlocks, 20, 660),
    (Product.hoses, 18, 1026),
  )
  expect Call { day: 7, product, units, due: 8 }.price() == price
}

// It's the morning of day 100, and a builder is on the line. The shop sells only what he wants.
fn called(seed: Int, product: Product, units: Int, delay: Int, recorded: Int, shelf: Int) -> Shop {
  call = Call { day: 100, product, units, due: 100 + delay }
  var shop = Shop { ..Shop(seed), day: 100, on_sale: [product], calls: [call] }
  set_stock(edit shop, product, recorded, shelf)
  shop
}

fn set_stock(edit shop: Shop, product: Product, recorded: Int, shelf: Int) {
  day = shop.day - 1
  edit stock = shop.line(product).stock
  stock = Stock()
  stock.receive(max(recorded, shelf))
  cause: Cause = if recorded > shelf { :stolen } else { :rung_for_twin }
  if recorded != shelf {
    stock.suffer(Mistake { day, cause, units: (recorded - shelf).abs() })
  }
}

test "the evening's order allows for a promise, and the record doesn't" {
  (units, answer, boxes) =
    each((15, Decision.promise, 1), (15, Decision.decline, 0), (24, Decision.promise, 2))
  var shop = called(seed_for_day(:faucets, 0), :faucets, units, 5, 20, 20)
  shop.line(:faucets).level = 14
  carry_out(edit shop, answer)
  shop.pass_day()
  expect shop.line(:faucets).boxes_due == List.filled(boxes, 109)
  expect shop.line(:faucets).stock.recorded == 20
}

test "a box that's ordered tonight is in time if it comes on his day or before" {
  (product, delay, is_in_time) =
    each((Product.faucets, 5, false), (Product.hinges, 4, true), (Product.hinges, 3, false))
  expect Call { day: 100, product, units: 15, due: 100 + delay }.leaves_time_to_order()
    == is_in_time
}

test "nothing is set aside from the other customers" {
  var shop = called(seed_for_day(:hinges, 2), :hinges, 12, 5, 12, 12)
  carry_out(edit shop, :promise)
  shop.pass_day()
  expect shop.line(:hinges).stock.shelf == 10
}

test "an answer is final, and only a promise stops the line from being dropped" {
  var shop = called(1, :hinges, 12, 5, 12, 12)
  shop.on_sale.push(:hammers)
  expect [Decision.promise, :decline, :drop_line(:hinges)].all(it => is_allowed(shop, it))
  answer = each(Decision.promise, Decision.decline)
  carry_out(edit shop, answer)
  expect not is_allowed(shop, :promise) and not is_allowed(shop, :decline)
  expect is_allowed(shop, :drop_line(:hinges)) == (answer == :decline)
  expect is_allowed(shop, :drop_line(:hammers))
}

test "dropping his line declines a call for good, and dropping another doesn't" {
  var shop = called(1, :hinges, 12, 5, 12, 12)
  shop.on_sale.push(:hammers)
  carry_out(edit shop, :drop_line(:hammers))
  expect is_allowed(shop, :promise)
  carry_out(edit shop, :drop_line(:hinges))
  carry_out(edit shop, :open_line(:hinges))
  expect shop.calls.last()?.status == :declined and not is_allowed(shop, :promise)
}

// It's the morning of day 100, and a builder who was promised this lot is about to come.
fn his_day(seed: Int, product: Product, units: Int, recorded: Int, shelf: Int) -> Shop {
  var shop = called(seed, product, units, 0, recorded, shelf)
  shop.calls = [Call { day: 99, product, units, due: 100, status: :promised }]
  shop
}

// The first seed whose day 100 brings a full shelf of the product this many customers, and no
// mistake but a delivery that's this many short.
fn seed_for_day(product: Product, customers: Int, short: Int = 0) -> Int {
  for seed in 0..10_000 {
    var line = Line { ..Line(product), boxes_due: [100] }
    line.stock.receive(24)
    line.stock.suffer(Mistake { day: 0, cause: :misplaced, units: 12 })
    trade = open_doors(edit line, Today { seed, day: 100 })
    expected: List<Mistake> = if short == 0 {
      []
    } else {
      [Mistake { day: 100, cause: :short_delivery, units: short }]
    }

    if trade.sold == customers and line.stock.mistakes[1..] == expected { return seed }
  }

  panic("no such day")
}

fn close(edit shop: Shop, product: Product) -> Closing {
  shop.pass_day()
  shop.diary(product).closings.last() else panic("it traded")
}

// What was sold, missed unseen and missed sold out.
fn prices(closing: Closing, product: Product) -> (Int, Int, Int) {
  (closing.trade.sales(product), closing.trade.unseen(product), closing.trade.sold_out(product))
}

fn takings_and_forfeits(shop: Shop) -> (Int, Int) { (shop.accounts.sales, shop.accounts.forfeits) }

test "he takes the last eleven screws before the other customer, and not as their look-alike" {
  var shop = his_day(seed_for_day(:short_screws, 1), :short_screws, 11, 14, 11)
  shop.on_sale.push(:long_screws)
  set_stock(edit shop, :long_screws, 0, 0)
  screws = close(edit shop, :short_screws)
  expect takings_and_forfeits(shop) == (148, 0) and shop.calls.last()?.status == :kept
  expect (screws.audit.recorded, screws.audit.shelf, screws.rung_up) == (3, 0, 11)
  expect prices(screws, :short_screws) == (148, 9, 0)
  expect books_of(shop).lines.map(line => line.recorded) == [3, 0]
  expect books_of(shop).lines[0].quiet_days == 0
}

test "one hinge short, he takes nothing and is paid, on the overdraft if need be" {
  var shop = his_day(seed_for_day(:hinges, 2), :hinges, 12, 12, 11)
  shop.accounts.opening_cash = 0
  closing = close(edit shop, :hinges)
  expect takings_and_forfeits(shop) == (2 * 14, 252) and shop.accounts.cash() == 28 - 252
  expect (closing.audit.recorded, closing.audit.shelf) == (10, 9)
  expect shop.line(:hinges).stock.counts.is_empty() and shop.calls.last()?.status == :broken

  // The level is 8, so an order would mean that it still allowed for him.
  expect closing.boxes_ordered == 0
  shop.pass_day()
  expect shop.accounts.forfeits == 252
}

test "the books after a broken promise are the same however short the shelf was" {
  seed = seed_for_day(:hinges, 2)
  var nearly = his_day(seed, :hinges, 12, 12, 11), far = his_day(seed, :hinges, 12, 12, 3)
  nearly.pass_day()
  far.pass_day()
  expect books_of(nearly) == books_of(far)
}

test "he's served from a shelf that holds more than its record, and that's no mistake" {
  var shop = his_day(seed_for_day(:white_paint, 0), :white_paint, 10, 7, 12)
  logged = copy shop.line(:white_paint).stock.mistakes
  audit = close(edit shop, :white_paint).audit
  expect takings_and_forfeits(shop) == (540, 0) and (audit.recorded, audit.shelf) == (-3, 2)
  expect audit.mistakes == logged and logged.sum(gap) == -5
}

test "a box that's due on his day comes before him, whole or short" {
  (short, sums, left) = each((0, (660, 0), 1), (2, (0, 660), 19))
  var shop = his_day(seed_for_day(:padlocks, 0, short: short), :padlocks, 20, 9, 9)
  shop.line(:padlocks).boxes_due = [100]
  closing = close(edit shop, :padlocks)
  expect takings_and_forfeits(shop) == sums and closing.audit.shelf == left
  expect prices(closing, :padlocks) == (sums.0, sums.1, 0)
}

test "a count on his morning corrects the record, and only a hunt saves the promise" {
  (decision, sums, wages, met, left, priced) = each<(
    Decision?,
    (Int, Int),
    Int,
    (Int, Int),
    Int,
    (Int, Int, Int),
  )>(
    (none, (0, 1026), 0, (20, 8), 8, (0, 1026, 0)),
    (Decision.count(:hoses), (0, 1026), 15, (8, 8), 8, (0, 0, 1026)),
    (Decision.hunt(:hoses), (1026, 0), 45, (20, 20), 2, (1026, 0, 0)),
  )
  var shop = his_day(seed_for_day(:hoses, 0), :hoses, 18, 20, 20)
  shop.line(:hoses).stock.suffer(Mistake { day: 99, cause: :misplaced, units: 12 })
  if decision is some(chosen) { carry_out(edit shop, chosen) }
  closing = close(edit shop, :hoses)
  visit = closing.trade.visit else panic("he came")
  expect (takings_and_forfeits(shop), shop.accounts.wages) == (sums, wages)
  expect ((visit.recorded, visit.shelf), closing.audit.shelf) == (met, left)
  expect prices(closing, :hoses) == priced
}

test "a forfeit comes off the profit, and is missed unseen just if the record covered the lot" {
  (recorded, unseen, sold_out) = each((12, 252, 0), (11, 0, 252))
  dawn = his_day(seed_for_day(:hinges, 0), :hinges, 12, recorded, 11)
  var shop = copy dawn
  expect prices(close(edit shop, :hinges), :hinges) == (0, unseen, sold_out)
  expect outcome_of(dawn, shop) == Outcome { sales: 0, unseen, wages: 0, profit: -252 }
}

test "a rerun has the same call and answer, and forfeits where a hunt had saved the promise" {
  for seed in 0..200 {
    var game = game_with(:builders_desk, seed: seed)
    game.pass_days(morning_in(seed, 1))
    call = game.shop.waiting_call() else panic("it's his morning")
    if call.product != :hinges or call.units > 12 { continue }

    // The opening story has left twelve on the record, and their box in the back room.
    game.decide(:promise)
    game.pass_days(call.due - call.day)
    game.decide(:hunt(:hinges))
    game.pass_days(1)
    rerun = game.rerun_with(:no_round)
    expect game.shop.calls[1..] == [Call { ..call, status: :kept }]
    expect rerun.calls == [game.shop.calls[0], Call { ..call, status: :broken }]
    expect (game.shop.accounts.forfeits, rerun.accounts.forfeits) == (0, 21 * call.units)
    return
  }

  panic("no builder wanted a few hinges")
}
