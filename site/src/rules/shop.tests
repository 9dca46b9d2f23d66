import ./line { Round }
import ./mistakes { Mistake }

fn pass_days(edit shop: Shop, days: Int) {
  for _ in 0..days { shop.pass_day() }
}

fn count_days(shop: Shop, product: Product) -> List<Int> {
  shop.line(product).stock.counts.map(count => count.day)
}

test "a round counts its own line on schedule, and each count is paid for" {
  var shop = Shop(1)
  shop.line(:hinges).round = :four_weekly
  pass_days(edit shop, 84)
  expect count_days(shop, :hinges) == [27, 55, 83]
  expect count_days(shop, :hammers).is_empty()
  expect shop.accounts.wages == 60 and shop.diary(:hinges).wages == 60
}

test "a round skips a line that was counted by hand that morning" {
  var shop = Shop(1)
  shop.line(:hinges).round = :weekly
  pass_days(edit shop, 6)
  shop.count(:hinges)
  shop.pass_day()
  expect count_days(shop, :hinges) == [6]
}

test "a week's bills are the rent on every bay, and storage on what the books show" {
  var shop = Shop(1)
  shop.on_sale = []
  shop.line(:hammers).stock.suffer(Mistake { day: 0, cause: :stolen, units: 12 })
  pass_days(edit shop, 13)

  // The books show 12 hinges at $5, 48 packs of screws at $3 and 12 hammers at $11, or $336.
  expect shop.accounts == Accounts { opening_cash: 2500, rent: 90, storage: 14 }
}

test "every customer is served or missed, and the money follows the goods" (
  seed: u32,
  round: Round,
) {
  var shop = Shop(seed), sales = 0, purchases = 0
  for edit line in shop.lines { line.round = round }
  pass_days(edit shop, 70)
  for product in shop.on_sale {
    for day, closing in shop.diary(product).closings {
      trade = closing.trade
      wanted = Today { seed, day }.customers_for(product)
      expect trade.sold + trade.missed_unseen + trade.missed_sold_out == wanted
      expect trade.sold == wanted or closing.audit.shelf == 0
      sales += closing.rung_up * product.price
      purchases += trade.boxes_delivered * 12 * product.cost
    }
  }

  expect (shop.accounts.sales, shop.accounts.purchases) == (sales, purchases)
}

test "without a count, the record moves only by deliveries and what the till rang up" (seed: u32) {
  var shop = Shop(seed)
  pass_days(edit shop, 70)
  for product in shop.on_sale {
    var recorded = Shop(seed).line(product).stock.recorded, on_order = 0
    for closing in shop.diary(product).closings {
      recorded += closing.trade.boxes_delivered * 12 - closing.rung_up
      on_order -= closing.trade.boxes_delivered * 12
      expect closing.audit.recorded == recorded
      expect (closing.boxes_ordered > 0) == (recorded + on_order <= shop.line(product).level)
      on_order += closing.boxes_ordered * 12
    }
  }
}

test "a new year keeps the cash and the wrong records" {
  var shop = Shop(1)
  pass_days(edit shop, 364)
  ended = copy shop
  shop.start_next_year()
  expect shop.lines == ended.lines and not shop.is_year_over()
  expect shop.accounts == Accounts { opening_cash: ended.accounts.cash() }
}
