import ./mistakes { Cause, Mistake }
import ./sample_games { game_with }

test "nothing that befalls the shelf shows in the books, until someone counts" {
  cause = each(Cause.misplaced, Cause.short_delivery, Cause.stolen, Cause.broken)
  var shop = Shop(1)
  shop.line(:hinges).stock.suffer(Mistake { day: 0, cause, units: 5 })
  expect books_of(shop) == books_of(Shop(1))
  shop.count(:hinges)
  hinges = books_of(shop).lines[0]
  expect hinges.recorded == 7 and hinges.last_count?.recorded == 12 and hinges.count_days == [0]
}

test "a line's quiet days are those since its last sale" {
  var shop = Shop(1)
  for _ in 0..40 { shop.pass_day() }
  hinges = books_of(shop).lines[0]
  expect hinges.entries.reversed().find_where(entry => entry.rung_up > 0) == hinges.quiet_days
}

test "the books find a line just while it's on sale, and know whether it was counted today" {
  var shop = Shop(1)
  shop.count(:hammers)
  books = books_of(shop)
  expect books.line(:hammers) == books.lines[3] and books.line(:bulbs) is none
  expect Product.all.filter(it => books.sells(it)) == shop.on_sale
  expect Product.all.filter(it => books.was_counted_today(it)) == [:hammers]
  shop.pass_day()
  expect not books_of(shop).was_counted_today(:hammers)
}

test "a call is waiting in the books from its morning until it's answered" {
  expect books_of(game_with(:builders_desk, day: 6).shop).waiting_call() is none
  var game = game_with(:builders_desk, day: 7)
  expect books_of(game.shop).waiting_call() == Call { day: 7, product: :hinges, units: 15, due: 11 }
  game.decide(each(Decision.promise, Decision.decline))
  expect books_of(game.shop).waiting_call() is none
}
