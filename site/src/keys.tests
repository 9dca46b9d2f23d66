import test_tabs { css }
import ./helpers { desk_on, game_on, has_saved, open_game }

with test_tabs

test "W in a closed list passes a week, and leaves the rounds alone" {
  var game = game_on(0)
  tab = open_game(game)
  tab.type("Count every line", "Every 4 weeks")
  list = each("Count every line", "Counting round", "Round for Hinges")
  if list == "Round for Hinges" { tab.click("Stock book") }
  tab.press_in(list, "w")
  expect tab.texts(css("#date, #cash")) == ["Jan 8", "$2,620"]
  expect tab.value("Count every line") == "four_weekly" and tab.value(list) == "four_weekly"
  for product in copy game.shop.on_sale { game.decide(:set_round(product, :four_weekly)) }
  game.pass_days(7)
  expect has_saved(tab, game)
}

test "W in a closed list does nothing while a builder waits" {
  tab = open_game(desk_on(7))
  tab.press_in("Count every line", "w")
  expect tab.texts(css("#date")) == ["Jan 8"] and tab.is_visible("A builder is on the phone.")
  expect tab.value("Count every line") == "no_round" and has_saved(tab, desk_on(7))
}
