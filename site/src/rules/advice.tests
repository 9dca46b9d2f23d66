import ./books { books_of }
import ./game { Game }
import ./mistakes { Mistake }
import ./shop { Shop }

fn advice_after_a_quiet_month(product: Product, day: Int) -> Advice {
  var shop = Shop { ..Shop(1), day, on_sale: [product] }
  shop.line(product).stock.receive(12)
  shop.line(product).last_sale = day - 31
  advice_on(books_of(shop))
}

test "unsold snow shovels are suspicious in December, but not in July" {
  expect advice_after_a_quiet_month(:shovels, 350) == :too_quiet(:shovels, 30, 12)
  expect advice_after_a_quiet_month(:shovels, 200) == :free_bay
}

test "a quiet October doesn't make the snow shovels suspicious on the first of November" {
  expect advice_after_a_quiet_month(:shovels, 304) == :free_bay
}

test "the wait for a new line's first delivery isn't a suspicious silence" {
  var game = Game(1)
  game.decide(:open_line(:ivory_paint))
  game.pass_days(7)
  paint = books_of(game.shop).lines[4]
  expect paint.entries.map(it => (it.recorded > 0, it.rung_up)).count(it => it == (false, 0)) == 6
  expect (paint.recorded, game.shop.line(:ivory_paint).stock.shelf) == (12, 12)
  expect advice_on(books_of(game.shop)) == :free_bay
}

test "an impossible record matters more than an overdraft" {
  var shop = Shop { ..Shop(1), day: 1 }
  shop.accounts.opening_cash = -5
  expect advice_on(books_of(shop)) == :overdrawn
  shop.line(:long_screws).stock.suffer(Mistake { day: 0, cause: :rung_for_twin, units: 25 })
  expect advice_on(books_of(shop)) == :below_zero(:long_screws)
}
