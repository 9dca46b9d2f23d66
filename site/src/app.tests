import test_tabs { css, open_tab, wait }
import ./helpers { open_game, open_save }
import ./rules/sample_games { game_on, game_with, year_with_builders }

with test_tabs

test "the computer draws the stock that it has on record" {
  tab = open_tab("/")
  tab.click("Take the keys")
  expect tab.texts(css(".bay .figure")) == ["12", "24", "24", "12"]
  expect tab.count(css(".bay-hinges .unit")) == 12
  expect tab.count(css(".bay-long_screws .unit")) == 24
}

test "days pass at the chosen speed, and only while the shop is trading" {
  tab = open_tab("/")
  tab.click("Take the keys")
  wait(5s)
  tab.click("Trade")
  wait(2900ms)
  expect tab.texts(css("#date")) == ["Jan 11"]
  tab.click("Slow")
  wait(1500ms)
  tab.click("Pause")
  wait(5s)
  expect tab.texts(css("#date")) == ["Jan 13"]
  tab.click("+1 week")
  expect tab.texts(css("#date")) == ["Jan 20"]
}

test "a reload brings back the same game, paused" {
  tab = open_tab("/")
  tab.click("Take the keys")
  tab.click("+1 week")
  before = tab.screen()
  tab.click("Trade")
  tab.reload()
  wait(2s)
  expect tab.screen() == before
}

test "two tabs share one game, and only one of them keeps time" {
  first = open_tab("/")
  second = open_tab("/")
  first.click("Take the keys")
  first.click("Trade")
  wait(1s)
  second.click("Trade")
  wait(3s)
  expect second.is_visible("Pause") and first.is_visible("Trade")
  expect first.texts(css("#date")) == ["Jan 14"]
  expect first.texts(css("#date, #cash, .bay")) == second.texts(css("#date, #cash, .bay"))
}

test "Trade works in a second tab while the first is keeping time" {
  first = open_game(game_on(0))
  second = open_tab("/")
  first.click("Trade")
  wait(1s)
  second.click("Trade")
  wait(1s)
  expect second.is_visible("Pause") and first.is_visible("Trade")
}

test "the clock stops when its tab is hidden, until Trade is pressed again" {
  tab = open_game(game_on(0))
  tab.click("Trade")
  wait(1s)
  tab.hide()
  wait(1m)
  tab.show()
  wait(1s)
  expect tab.texts(css("#date")) == ["Jan 4"]
  tab.click("Trade")
  wait(1s)
  expect tab.texts(css("#date")) == ["Jan 7"]
}

type Keeper = nobody | this_tab | other_tab

// The buttons that open a dialog.
const dialog_buttons: List<Text> = ["How to play", "New game", "Stock bay 6", "Drop this line"]

test "time is kept by the tab that last asked for it, and by none behind a dialog" {
  set_time_limit(120s)
  before = each(Keeper.all)
  step = each(dialog_buttons + ["the clock's button", "the clock's key", "+1 week", "Slow"])
  (tab, other) = (open_game(game_on(0)), open_tab("/"))
  if before == :this_tab { tab.click("Trade") }
  if before == :other_tab { other.click("Trade") }
  wait(100ms)
  match step {
    "the clock's button" => tab.click(css(".run"))
    "the clock's key" => tab.press("p")
    else => tab.click(step)
  }

  after: Keeper = match step {
    "the clock's button" | "the clock's key" => if before == :this_tab {
      :nobody
    } else {
      :this_tab
    }
    "+1 week" if before == :this_tab => :this_tab
    "Slow" => before
    else => :nobody
  }

  date = tab.texts(css("#date"))
  wait(750ms)
  if dialog_buttons.has(step) { tab.press("escape") }
  expect (tab.texts(css("#date")) == date) == (after == :nobody)
  expect tab.texts(css("#date")) == other.texts(css("#date"))
  expect (tab.is_visible("Pause"), other.is_visible("Pause"))
    == (after == :this_tab, after == :other_tab)
}

test "days pass only in a tab that has been in sight since it asked for them" {
  set_time_limit(120s)
  before = each(Keeper.all)
  (tab, other) = (open_game(game_on(0)), open_tab("/"))
  if before == :this_tab { tab.click("Trade") }
  if before == :other_tab { other.click("Trade") }
  wait(100ms)
  tab.hide()
  wait(each(0ms, 750ms))
  tab.show()
  date = tab.texts(css("#date"))
  wait(750ms)
  if before == :other_tab {
    expect tab.texts(css("#date")) != date
  } else {
    expect tab.texts(css("#date")) == ["Jan 1"]
  }

  expect tab.texts(css("#date")) == other.texts(css("#date"))
  expect tab.is_visible("Trade") and other.is_visible("Pause") == (before == :other_tab)
}

test "a damaged save starts a new game" {
  tab = open_save(each("nonsense", `{"seed":1,"day":99999999,"moves":[]}`))
  tab.click("Take the keys")
  expect tab.texts(css("#date, #cash")) == ["Jan 1", "$2,500"]
}

test "a new game asks first" {
  tab = open_game(game_on(31))
  tab.click("New game")
  tab.press("escape")
  expect tab.texts(css("#date")) == ["Feb 1"]
  tab.click("New game")
  tab.click("Start over")
  expect tab.texts(css("#date, #cash")) == ["Jan 1", "$2,500"]
}

test "the keys count, skip and trade, but not behind the instructions" {
  tab = open_game(game_on(0))
  for key in ["c", "c", "w", "p"] { tab.press(key) }
  expect tab.texts(css("#date, #wages")) == ["Jan 8", "$20"] and tab.is_visible("Pause")
  tab.click("How to play")
  tab.press("w")
  wait(2s)
  tab.click("Back to the shop")
  expect tab.texts(css("#date")) == ["Jan 8"]
}

test "the instructions explain builders and Undo, and open at their top on a phone" {
  tab = open_game(game_on(0))
  tab.resize(360, 640)
  tab.click("How to play")
  wait(1s)
  expect tab.has_text(css("dialog"), "a builder calls every four weeks")
  expect tab.has_text(css("dialog"), "count first if you like. No day passes until you answer.")
  expect tab.has_text(css("dialog"), "he takes none and you pay him his price")
  expect tab.has_text(css("dialog"), "Undo takes back a purchase")
  expect tab.bounding_box(css("dialog h2")).y > 0.0
}

test "a key pressed in the replay doesn't start the next year's clock" {
  tab = open_game(game_on(364))
  tab.press("p")
  tab.click("Open year 2")
  wait(1s)
  expect tab.texts(css("#date")) == ["Jan 1"] and tab.bounding_box(css("#top")).y == 0.0
}

test "random clicks never break the page" {
  set_time_limit(120s)
  open_game(game_on(each(20, 357))).run_random_steps(60)
}

test "nor do they with a builder on the phone, or in the review" {
  set_time_limit(120s)
  open_game(
    if each(true, false) { game_with(:builders_desk, day: 7) } else { year_with_builders() }
  ).run_random_steps(60)
}

test "the shop and the replay fit a phone" {
  tab = open_game(game_on(each(40, 364)))
  tab.resize(360, 740)
  expect not tab.overflows_horizontally(css("html"))
}

test "on a phone, picking a bay brings its clipboard into sight" {
  tab = open_game(game_on(40))
  tab.resize(360, 740)
  tab.click(css(".bay-short_screws"))
  wait(1s)
  expect 0.0 < tab.bounding_box("Count · $25").y < 700.0
}
