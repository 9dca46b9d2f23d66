// By day 40, the hinges are twelve on the books, none on the shelf and twelve in the back room.
fn stuck_shop() -> Shop {
  var shop = Shop(1)
  for _ in 0..40 { shop.pass_day() }
  shop
}

test "a hunt counts the shelf, brings out the lost box, and can't be paid for twice" {
  var shop = stuck_shop()
  carry_out(edit shop, :hunt(:hinges))
  stock = shop.line(:hinges).stock
  expect (stock.recorded, stock.shelf, stock.misplaced) == (12, 12, 0)
  expect shop.accounts.wages == 50
  expect not is_allowed(shop, :hunt(:hinges)) and not is_allowed(shop, :count(:hinges))
}

test "the wholesaler pays only for stock that's really on the shelf" {
  var shop = Shop(1)
  carry_out(edit shop, :drop_line(:hinges))
  expect shop.accounts.cash() == 2500 - 20 + 30 and not shop.on_sale.has(:hinges)

  shop = stuck_shop()
  carry_out(edit shop, :drop_line(:hinges))
  expect shop.accounts.cash() == stuck_shop().accounts.cash() - 20
}

test "a new line needs a free bay and the cash for its fittings" {
  var shop = Shop(1)
  expect not is_allowed(shop, :open_line(:drills)) and not is_allowed(shop, :open_line(:hinges))
  carry_out(edit shop, :open_line(:bulbs))
  expect is_allowed(shop, :open_line(:pots))
  carry_out(edit shop, :open_line(:tapes))
  expect not is_allowed(shop, :open_line(:pots))
}

test "an overdrawn shop can count, but can't invest" {
  var shop = Shop(1)
  shop.accounts.opening_cash = -1
  expect is_allowed(shop, :count(:hinges))
  expect not is_allowed(shop, :buy(:till_scanner)) and not is_allowed(shop, :extend)
}

test "a decision costs what its price says, and the lines always fit the bays" (
  steps: List<(Decision, Bool)>,
) {
  var shop = stuck_shop()
  shop.accounts.opening_cash = 30_000
  for (decision, does_day_pass) in steps {
    if not is_allowed(shop, decision) { continue }
    cash_left = shop.accounts.cash() - price_of(shop, decision)
    refund = if decision is :drop_line(product) {
      shop.line(product).stock.shelf * product.cost / 2
    } else {
      0
    }

    carry_out(edit shop, decision)
    expect shop.accounts.cash() == cash_left + refund
    expect shop.on_sale.size <= shop.bays <= max_bays
    if does_day_pass and not shop.is_year_over() { shop.pass_day() }
  }
}
