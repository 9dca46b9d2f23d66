import test_tabs { css, wait }
import ../helpers { open_game }
import ../rules/sample_games { game_on }

with test_tabs

test "a new game asks first" {
  tab = open_game(game_on(31))
  tab.click("New game")
  tab.press("escape")
  expect tab.texts(css("#date")) == ["Feb 1"]
  tab.click("New game")
  tab.click("Start over")
  expect tab.texts(css("#date, #cash")) == ["Jan 1", "$2,500"]
}

test "the instructions explain builders and Undo, and open at their top on a phone" {
  tab = open_game(game_on(0))
  tab.resize(360, 640)
  tab.click("How to play")
  wait(1s)
  expect tab.has_text(css("dialog"), "a builder calls every four weeks")
  expect tab.has_text(css("dialog"), "count first if you like. No day passes until you answer.")
  expect tab.has_text(css("dialog"), "he takes none and you pay him his price")
  expect tab.has_text(css("dialog"), "Undo takes back a purchase")
  expect tab.bounding_box(css("dialog h2")).y > 0.0
}

test "a new game stops the clock and puts the hinges on the clipboard, and keeps the speed" {
  tab = open_game(game_on(0))
  for button in [css(".bay-hammers"), "Fast", "Trade", "New game", "Start over"] {
    tab.click(button)
  }

  wait(2s)
  expect tab.texts(css("#date, #cash, #clipboard h2")) == ["Jan 1", "$2,500", "Hinges"]
  expect tab.texts(css(".segmented [aria-pressed=true]")) == ["Fast"]
}
