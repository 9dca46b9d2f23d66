import ./mistakes { Cause, Mistake }

test "nothing that befalls the shelf shows in the books, until someone counts" {
  cause = each(Cause.misplaced, Cause.short_delivery, Cause.stolen, Cause.broken)
  var shop = Shop(1)
  shop.line(:hinges).stock.suffer(Mistake { day: 0, cause, units: 5 })
  expect books_of(shop) == books_of(Shop(1))
  shop.count(:hinges)
  hinges = books_of(shop).lines[0]
  expect hinges.recorded == 7 and hinges.last_count?.recorded == 12 and hinges.count_days == [0]
}

test "a line's quiet days are those since its last sale" {
  var shop = Shop(1)
  for _ in 0..40 { shop.pass_day() }
  hinges = books_of(shop).lines[0]
  expect hinges.entries.reversed().find_where(entry => entry.rung_up > 0) == hinges.quiet_days
}
