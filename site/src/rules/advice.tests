import ./books { books_of }
import ./game { Game }
import ./mistakes { Mistake }
import ./sample_games { count_every_line }
import ./shop { Shop }

fn advice_after_a_quiet_month(product: Product, day: Int) -> Advice {
  var shop = Shop { ..Shop(1), day, on_sale: [product] }
  shop.line(product).stock.receive(12)
  shop.line(product).quiet_since = day - 30
  advice_on(books_of(shop))
}

test "unsold snow shovels are suspicious in December, but not in July" {
  expect advice_after_a_quiet_month(:shovels, 350) == :too_quiet(:shovels, 30, 12)
  expect advice_after_a_quiet_month(:shovels, 200) == :free_bay
}

test "a quiet October doesn't make the snow shovels suspicious on the first of November" {
  expect advice_after_a_quiet_month(:shovels, 304) == :free_bay
}

test "the wait for a new line's first delivery isn't a suspicious silence" {
  var game = Game(1)
  game.decide(:open_line(:ivory_paint))
  game.pass_days(7)
  paint = books_of(game.shop).lines[4]
  expect paint.entries.map(it => (it.recorded > 0, it.rung_up)).count(it => it == (false, 0)) == 6
  expect (paint.recorded, game.shop.line(:ivory_paint).stock.shelf) == (12, 12)
  expect advice_on(books_of(game.shop)) == :free_bay
}

test "an impossible record matters more than an overdraft" {
  var shop = Shop { ..Shop(1), day: 1 }
  shop.accounts.opening_cash = -5
  expect advice_on(books_of(shop)) == :overdrawn
  shop.line(:long_screws).stock.suffer(Mistake { day: 0, cause: :rung_for_twin, units: 25 })
  expect advice_on(books_of(shop)) == :below_zero(:long_screws)
}

// Every line is on a round, so that she has nothing more urgent to say.
fn grow(edit game: Game) {
  game.decide(:next_year)
  if game.shop.on_sale.size == game.shop.bays { game.decide(:extend) }
  for product in [Product.padlocks, :shovels, :faucets, :pots, :hoses, :ivory_paint] {
    game.decide(:open_line(product))
  }

  count_every_line(edit game, :four_weekly)
}

test "she suspects a line just when six customers should have bought what its record showed" (
  seed: Int,
) {
  set_time_limit(120s)

  // Each line's tally is in 700ths of a customer, since demand is weekly and in percent.
  var game = Game(seed), tallies = Map<Product, Int>()
  for day in 0..3 * 364 {
    grow(edit game)
    game.pass_days(1)
    books = books_of(game.shop)
    var suspects = List<Product>()
    for line in books.lines {
      edit tally = tallies.get_or_insert(line.product, 0)
      if line.count_days.has(day) { tally = 0 }
      tally += line.product.weekly * demand_percent(line.product.season, month_of(day))
      if line.entries.last()?.rung_up != 0 or line.recorded <= 0 { tally = 0 }
      if tally >= 6 * 700 and line.recorded > line.level { suspects.push(line.product) }
    }

    if advice_on(books) is :too_quiet(product, _, _) {
      expect suspects.has(product)
    } else {
      expect suspects.is_empty()
    }
  }
}
