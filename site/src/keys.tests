import test_tabs { BrowserTab, css, wait }
import ./helpers { has_saved, open_game, stored_save }
import ./rules/sample_games { count_every_line, game_on, game_with }

with test_tabs

test "W in a closed list passes a week, and leaves the rounds alone" {
  var game = game_on(0)
  tab = open_game(game)
  tab.type("Count every line", "Every 4 weeks")
  list = each("Count every line", "Counting round", "Round for Hinges")
  if list == "Round for Hinges" { tab.click("Stock book") }
  tab.press_in(list, "w")
  expect tab.texts(css("#date, #cash")) == ["Jan 8", "$2,620"]
  expect tab.value("Count every line") == "four_weekly" and tab.value(list) == "four_weekly"
  count_every_line(edit game, :four_weekly)
  game.pass_days(7)
  expect has_saved(tab, game)
}

test "W in a closed list does nothing while a builder waits" {
  tab = open_game(game_with(:builders_desk, day: 7))
  tab.press_in("Count every line", "w")
  expect tab.texts(css("#date")) == ["Jan 8"] and tab.is_visible("A builder is on the phone.")
  expect tab.value("Count every line") == "no_round"
    and has_saved(tab, game_with(:builders_desk, day: 7))
}

const lists: List<Text> = ["Count every line", "Counting round", "Round for Hammers"]

fn open_stock_book() -> BrowserTab {
  tab = open_game(game_on(0))
  tab.click("Stock book")
  tab
}

test "each listed key does the same in any list or slider as it does elsewhere, even with Shift" {
  set_time_limit(120s)
  key = each("", "shift+") + each(commands.map(command => command.keys))
  tab = open_stock_book()
  tab.press(key)
  (screen, saved) = (tab.screen(), stored_save(tab))
  tab.close()
  for setting in lists + ["Reorder level"] {
    again = open_stock_book()
    again.press_in(setting, key)
    expect again.screen() == screen and stored_save(again) == saved
    again.close()
  }
}

test "no listed key changes a level in the stock book" {
  tab = open_stock_book()
  for command in commands { tab.press_in("Level for Hammers", command.keys) }
  tab.press("tab")
  expect has_saved(tab, game_on(0))
}

test "the arrow keys still choose a round" {
  (tab, list) = (open_stock_book(), each(lists))
  for key in ["down", "down", "up"] { tab.press_in(list, key) }
  tab.reload()
  tab.click("Stock book")
  expect tab.value(list) == "quarterly"
}

test "the keys count, skip and trade, but not behind the instructions" {
  tab = open_game(game_on(0))
  for key in ["c", "c", "w", "p"] { tab.press(key) }
  expect tab.texts(css("#date, #wages")) == ["Jan 8", "$20"] and tab.is_visible("Pause")
  tab.click("How to play")
  tab.press("w")
  wait(2s)
  tab.click("Back to the shop")
  expect tab.texts(css("#date")) == ["Jan 8"]
}

test "a key pressed in the replay doesn't start the next year's clock" {
  tab = open_game(game_on(364))
  tab.press("p")
  tab.click("Open year 2")
  wait(1s)
  expect tab.texts(css("#date")) == ["Jan 1"] and tab.bounding_box(css("#top")).y == 0.0
}
