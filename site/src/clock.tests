// When the days pass, and which tab keeps time.
import test_tabs { css, open_tab, wait }
import ./helpers { open_game }
import ./rules/sample_games { game_on }

with test_tabs

test "days pass at the chosen speed, and only while the shop is trading" {
  tab = open_tab("/")
  tab.click("Take the keys")
  wait(5s)
  tab.click("Trade")
  wait(2900ms)
  expect tab.texts(css("#date")) == ["Jan 11"]
  tab.click("Slow")
  wait(1500ms)
  tab.click("Pause")
  wait(5s)
  expect tab.texts(css("#date")) == ["Jan 13"]
  tab.click("+1 week")
  expect tab.texts(css("#date")) == ["Jan 20"]
}

test "two tabs share one game, and only one of them keeps time" {
  first = open_tab("/")
  second = open_tab("/")
  first.click("Take the keys")
  first.click("Trade")
  wait(1s)
  second.click("Trade")
  wait(3s)
  expect second.is_visible("Pause") and first.is_visible("Trade")
  expect first.texts(css("#date")) == ["Jan 14"]
  expect first.texts(css("#date, #cash, .bay")) == second.texts(css("#date, #cash, .bay"))
}

test "the clock stops when its tab is hidden, until Trade is pressed again" {
  tab = open_game(game_on(0))
  tab.click("Trade")
  wait(1s)
  tab.hide()
  wait(1m)
  tab.show()
  wait(1s)
  expect tab.texts(css("#date")) == ["Jan 4"]
  tab.click("Trade")
  wait(1s)
  expect tab.texts(css("#date")) == ["Jan 7"]
}

type Keeper = nobody | this_tab | other_tab

// The buttons that open a dialog.
const dialog_buttons: List<Text> = ["How to play", "New game", "Stock bay 6", "Drop this line"]

test "time is kept by the tab that last asked for it, and by none behind a dialog" {
  set_time_limit(120s)
  before = each(Keeper.all)
  step = each(dialog_buttons + ["the clock's button", "the clock's key", "+1 week", "Slow"])
  (tab, other) = (open_game(game_on(0)), open_tab("/"))
  if before == :this_tab { tab.click("Trade") }
  if before == :other_tab { other.click("Trade") }
  wait(100ms)
  match step {
    "the clock's button" => tab.click(css(".run"))
    "the clock's key" => tab.press("p")
    else => tab.click(step)
  }

  after: Keeper = match step {
    "the clock's button" | "the clock's key" => if before == :this_tab {
      :nobody
    } else {
      :this_tab
    }
    "+1 week" if before == :this_tab => :this_tab
    "Slow" => before
    else => :nobody
  }

  date = tab.texts(css("#date"))
  wait(750ms)
  if dialog_buttons.has(step) { tab.press("escape") }
  expect (tab.texts(css("#date")) == date) == (after == :nobody)
  expect tab.texts(css("#date")) == other.texts(css("#date"))
  expect (tab.is_visible("Pause"), other.is_visible("Pause"))
    == (after == :this_tab, after == :other_tab)
}

test "days pass only in a tab that has been in sight since it asked for them" {
  set_time_limit(120s)
  before = each(Keeper.all)
  (tab, other) = (open_game(game_on(0)), open_tab("/"))
  if before == :this_tab { tab.click("Trade") }
  if before == :other_tab { other.click("Trade") }
  wait(100ms)
  tab.hide()
  wait(each(0ms, 750ms))
  tab.show()
  date = tab.texts(css("#date"))
  wait(750ms)
  if before == :other_tab {
    expect tab.texts(css("#date")) != date
  } else {
    expect tab.texts(css("#date")) == ["Jan 1"]
  }

  expect tab.texts(css("#date")) == other.texts(css("#date"))
  expect tab.is_visible("Trade") and other.is_visible("Pause") == (before == :other_tab)
}

test "equipment stops the clock, whichever tab keeps it, and a count doesn't" {
  (tab, other) = (open_game(game_on(0)), open_tab("/"))
  tab.click("Trade")
  tab.click("Count · $20")
  expect tab.is_visible("Pause")
  each(tab, other).click("Buy Silence alarm for $400")
  wait(2s)
  for it in [tab, other] {
    expect it.texts(css("#date, .undo span, .run")) == ["Jan 1", "Silence alarm", "Trade"]
  }
}
