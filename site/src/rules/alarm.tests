// When the silence alarm pays for a count.
import ./books { books_of }
import ./decisions { carry_out }
import ./game
import ./mistakes { Mistake }
import ./sample_games { game_with }
import ./shop { Shop }

test "the silence alarm counts a line that shows stock after six days without a sale" {
  var shop = Shop(1)
  shop.gear = [:silence_alarm]
  shop.line(:hammers).stock.suffer(Mistake { day: 0, cause: :stolen, units: 12 })
  while shop.day < 12 { shop.pass_day() }
  expect shop.line(:hammers).stock.counts.map(count => count.day) == [6]
}

test "the wait for a new line's first delivery doesn't set off the alarm" {
  var game = game_with(:silence_alarm, seed: 3)
  game.decide(:open_line(:hoses))
  game.pass_days(22)
  hoses = books_of(game.shop).lines[4]
  expect hoses.entries.find_where(it => it.recorded == 12) == 6
  expect hoses.entries.find_where(it => it.rung_up > 0) == 10
  expect hoses.count_days == []
}

test "a new line is first counted six silent days after its last sale" {
  var game = game_with(:silence_alarm, seed: 2)
  game.decide(:open_line(:hoses))
  game.pass_days(19)
  hoses = books_of(game.shop).lines[4]
  expect hoses.entries[..18].last_where(it => it.rung_up > 0)?.day == 11
  expect hoses.count_days == [18]
  expect (hoses.last_count?.shelf, hoses.last_count?.recorded) == (7, 9)
}

test "a line that has never sold gets no extra day" {
  var game = game_with(:silence_alarm, seed: 100)
  game.pass_days(6)
  hammers = books_of(game.shop).lines[3]
  expect hammers.entries.all(it => it.rung_up == 0) and hammers.count_days == []
  expect hammers.quiet_days == 6
  game.pass_days(2)
  expect game.shop.diary(:hammers).count_days == [6]
}

test "silent days run across a new year, and count from before the alarm was bought" {
  var shop = Shop { ..Shop(1), on_sale: [] }
  while shop.day < 361 { shop.pass_day() }
  shop.line(:hammers).stock.suffer(Mistake { day: 361, cause: :stolen, units: 12 })
  carry_out(edit shop, :open_line(:hammers))
  while shop.day < 364 { shop.pass_day() }
  carry_out(edit shop, :next_year)
  (bought, first_count) = each((364, 367), (367, 367), (370, 370))
  while shop.day < bought { shop.pass_day() }
  carry_out(edit shop, :buy(:silence_alarm))
  while shop.day < 378 { shop.pass_day() }
  expect shop.diary(:hammers).count_days == [first_count]
}
