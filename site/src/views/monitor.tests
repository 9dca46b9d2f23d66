import test_tabs { css, open_tab, wait }
import ../helpers { numbers, open_game }
import ../rules/calendar { date }
import ../rules/line { Level }
import ../rules/sample_games { game_counting, game_on }

with test_tabs

test "the computer draws the stock that it has on record" {
  tab = open_tab("/")
  tab.click("Take the keys")
  expect tab.texts(css(".bay .figure")) == ["12", "24", "24", "12"]
  expect tab.count(css(".bay-hinges .unit")) == 12
  expect tab.count(css(".bay-long_screws .unit")) == 24
}

test "a bay doesn't put two orders on the later one's date" {
  var game = game_on(0)
  for level in [12, 24] {
    game.decide(:set_level(:hammers, level))
    game.pass_days(2)
  }

  // A dozen comes on Jan 7, and another on Jan 9.
  expect game.shop.line(:hammers).boxes_due == [6, 8]
  expect open_game(game).texts(css(".bay-hammers .bay-news")) == ["24 by Jan 9"]
}

test "a bay's note of its orders is what then arrives" {
  set_time_limit(120s)
  levels = each([12, 12], [24, 24], [12, 24])
  var game = game_on(0)
  for level in levels {
    game.decide(:set_level(:hammers, Level(level)))
    game.pass_days(each(1, 2))
  }

  note = open_game(game).texts(css(".bay-hammers .bay-news span"))[0]

  // Hammers take six days, so anything that's ordered later comes after these.
  today = copy game.shop.day
  game.pass_days(6)
  deliveries =
    game.shop.diary(:hammers).closings[today..].filter(it => it.trade.boxes_delivered > 0)
  units = deliveries.sum(it => 12 * it.trade.boxes_delivered)
  last = deliveries.last() else panic("an order was on its way")
  expect note == "{units} {if deliveries.size == 1 { "due" } else { "by" }} {date(last.audit.day)}"
}

test "on a phone, picking a bay brings its clipboard into sight" {
  tab = open_game(game_on(40))
  tab.resize(360, 740)
  tab.click(css(".bay-short_screws"))
  wait(1s)
  expect 0.0 < tab.bounding_box("Count · $25").y < 700.0
}

test "an extension adds three free bays" {
  tab = open_game(game_counting(:four_weekly, new_lines: [:padlocks], day: 360))
  cash = numbers(tab, "#cash")[0]
  tab.click(css(".extend"))
  expect numbers(tab, "#cash") == [cash - 8000] and tab.count(css(".bay.free")) == 1 + 3
  expect tab.is_disabled(css(".extend"))
}
