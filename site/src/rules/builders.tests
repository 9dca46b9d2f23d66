// When builders call, what they want, and what comes of an answer.
import ./calendar { date }
import ./decisions { Decision, carry_out, is_allowed }
import ./game { Game }
import ./mistakes { Cause, Mistake }
import ./shop { Shop }
import ./stock { Stock }
import ./trade { Today }

fn with_desk(seed: Int) -> Game {
  var game = Game(seed)
  game.decide(:buy(:builders_desk))
  game
}

test "a desk brings thirteen calls a year, and changes nothing else but the cash" (seed: Int) {
  set_time_limit(120s)
  var game = with_desk(seed), plain = Game(seed)
  for _ in 0..364 {
    game.pass_days(1)
    plain.pass_days(1)
    expect game.shop.lines == plain.shop.lines
    expect game.shop.accounts.cash() == plain.shop.accounts.cash() - 2000
  }

  calls = game.shop.calls
  expect calls.size == 13 and plain.shop.calls.is_empty()
  expect calls.all(call => call.status == :declined)
  expect [7, 20, 343, 356].map(date) == ["Jan 8", "Jan 21", "Dec 10", "Dec 23"]
  for period, call in calls { expect 7 <= call.day - 28 * period <= 20 }
}

test "neither counting nor the order of the bays changes a call" (seed: Int) {
  set_time_limit(120s)
  var idle = with_desk(seed), busy = with_desk(seed)
  busy.decide(:drop_line(:hinges))
  busy.decide(:open_line(:hinges))
  for product in idle.shop.on_sale { busy.decide(:set_round(product, :weekly)) }
  idle.pass_days(364)
  busy.pass_days(364)
  expect busy.shop.on_sale.last() == :hinges and busy.shop.calls == idle.shop.calls
}

test "a call needs the day before to have closed with a desk, and something on sale" {
  (has_desk, has_line) = (each(false, true), each(false, true))
  var shop = Shop { ..Shop(1), on_sale: [] }
  while shop.day < morning_in(1, 0) - 1 { shop.pass_day() }
  if has_desk { carry_out(edit shop, :buy(:builders_desk)) }
  if has_line { carry_out(edit shop, :open_line(:pots)) }
  shop.pass_day()

  // By the morning itself, it's too late.
  if not has_desk { carry_out(edit shop, :buy(:builders_desk)) }
  carry_out(edit shop, :open_line(:bulbs))
  while shop.day < 28 { shop.pass_day() }
  expect shop.calls.map(call => call.product) == if has_desk and has_line { [:pots] } else { [] }
}

// Whether these are just the numbers from `low` to `high`, each about as often as the others.
fn is_even(drawn: [Int], low: Int, high: Int) -> Bool {
  share = drawn.size / (high - low + 1)
  drawn.all(it => low <= it <= high)
    and List
      .filled_by(high - low + 1, i => drawn.count(it => it == low + i))
      .all(hits => (hits - share).pow(2) <= 16 * share)
}

test "the morning, line, amount and delay are drawn evenly" {
  set_time_limit(120s)
  lines: List<Product> = [:drills, :hinges, :pots]
  calls = List.filled_by(200 * 1820, i => call_on(i / 1820, i % 1820, lines)).filter_map(it => it)
  expect calls.size == 200 * 65
  expect is_even(calls.map(it => it.day % 28), 7, 20)
  expect is_even(calls.map(it => lines.find(it.product) else -1), 0, 2)
  expect is_even(calls.map(it => it.units), 10, 24)
  expect is_even(calls.map(it => it.due - it.day), 1, 7)

  // None of them follows from another.
  expect is_even(calls.map(it => (it.day % 28 - 7) * 15 + it.units - 10), 0, 14 * 15 - 1)
}

test "his price is one and a half times the shelf's, rounded down" {
  (product, units, price) = each(
    (Product.faucets, 15, 1620),
    (Product.short_screws, 11, 148),
    (Product.hinges, 12, 252),
    (Product.white_paint, 10, 540),
    (Product.padlocks, 20, 660),
    (Product.hoses, 18, 1026),
  )
  expect Call { day: 7, product, units, due: 8 }.price() == price
}

// It's the morning of day 100, and a builder is on the line. The shop sells only what he wants.
fn called(seed: Int, product: Product, units: Int, delay: Int, recorded: Int, shelf: Int) -> Shop {
  call = Call { day: 100, product, units, due: 100 + delay }
  var shop = Shop { ..Shop(seed), day: 100, on_sale: [product], calls: [call] }
  set_stock(edit shop, product, recorded, shelf)
  shop
}

fn set_stock(edit shop: Shop, product: Product, recorded: Int, shelf: Int) {
  day = shop.day - 1
  edit stock = shop.line(product).stock
  stock = Stock()
  stock.receive(max(recorded, shelf))
  cause: Cause = if recorded > shelf { :stolen } else { :rung_for_twin }
  if recorded != shelf {
    stock.suffer(Mistake { day, cause, units: (recorded - shelf).abs() })
  }
}

// The first seed that brings this many customers for the product on this day.
fn seed_with(customers: Int, product: Product, day: Int) -> Int {
  List.filled_by(1000, seed => Today { seed, day }.customers_for(product)).find(customers)
    else panic("no such day")
}

test "the evening's order allows for a promise, and the record doesn't" {
  (units, answer, boxes) =
    each((15, Decision.promise, 1), (15, Decision.decline, 0), (24, Decision.promise, 2))
  var shop = called(seed_with(0, :faucets, 100), :faucets, units, 5, 20, 20)
  shop.line(:faucets).level = 14
  carry_out(edit shop, answer)
  shop.pass_day()
  expect shop.line(:faucets).boxes_due == List.filled(boxes, 109)
  expect shop.line(:faucets).stock.recorded == 20
}

test "nothing is set aside from the other customers" {
  var shop = called(seed_with(2, :hinges, 100), :hinges, 12, 5, 12, 12)
  carry_out(edit shop, :promise)
  shop.pass_day()
  expect shop.line(:hinges).stock.shelf == 10
}

test "an answer is final, and only a promise stops the line from being dropped" {
  var shop = called(1, :hinges, 12, 5, 12, 12)
  shop.on_sale.push(:hammers)
  expect [Decision.promise, :decline, :drop_line(:hinges)].all(it => is_allowed(shop, it))
  answer = each(Decision.promise, Decision.decline)
  carry_out(edit shop, answer)
  expect not is_allowed(shop, :promise) and not is_allowed(shop, :decline)
  expect is_allowed(shop, :drop_line(:hinges)) == (answer == :decline)
  expect is_allowed(shop, :drop_line(:hammers))
}

test "dropping his line declines a call for good, and dropping another doesn't" {
  var shop = called(1, :hinges, 12, 5, 12, 12)
  shop.on_sale.push(:hammers)
  carry_out(edit shop, :drop_line(:hammers))
  expect is_allowed(shop, :promise)
  carry_out(edit shop, :drop_line(:hinges))
  carry_out(edit shop, :open_line(:hinges))
  expect shop.calls.last()?.status == :declined and not is_allowed(shop, :promise)
}
