import test_tabs { css, wait }
import ../helpers { game_on, open_game }

with test_tabs

test "Marge stops the clock over the hinges, counts them, and suggests a round" {
  tab = open_game(game_on(0))
  tab.click(css(".bay-hammers"))
  tab.click("Trade")
  wait(20s)
  expect tab.is_visible("Trade")
  expect tab.has_text(css("#remark"), "Hinges: not one sold in 6 days. The computer says twelve")
  tab.click("Go and look · $20")
  expect tab.has_text(css("#remark"), "the computer said 12, and I found 0")
  expect tab.texts(css("#wages, #clipboard h2")) == ["$20", "Hinges"]
  tab.type("Counting round", "Every 4 weeks · $260 a year")
  expect tab.has_text(css("#remark"), "empty bay")
}

test "she doesn't stop the clock again for a shopkeeper who ignores her" {
  tab = open_game(game_on(0))
  tab.click("Trade")
  wait(20s)
  tab.click("Trade")
  wait(20s)
  expect tab.is_visible("Pause")
}
