import ./books { books_of }
import ./mistakes { Mistake }
import ./shop { Shop }

fn advice_after_a_quiet_month(product: Product, day: Int) -> Advice {
  var shop = Shop { ..Shop(1), day, on_sale: [product] }
  shop.line(product).stock.receive(12)
  shop.line(product).last_sale = day - 31
  advice_on(books_of(shop))
}

test "unsold snow shovels are suspicious in December, but not in July" {
  expect advice_after_a_quiet_month(:shovels, 350) == :too_quiet(:shovels, 30, 12)
  expect advice_after_a_quiet_month(:shovels, 200) == :free_bay
}

test "an impossible record matters more than an overdraft" {
  var shop = Shop { ..Shop(1), day: 1 }
  shop.accounts.opening_cash = -5
  expect advice_on(books_of(shop)) == :overdrawn
  shop.line(:long_screws).stock.suffer(Mistake { day: 0, cause: :rung_for_twin, units: 25 })
  expect advice_on(books_of(shop)) == :below_zero(:long_screws)
}
