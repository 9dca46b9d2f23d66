import test_tabs { css, wait }
import ../helpers { numbers, open_game }
import ../rules/sample_games { game_on }

with test_tabs

test "a new line takes a bay, and is paid for, ordered and delivered" {
  tab = open_game(game_on(0))
  tab.click("Stock bay 5")
  expect tab.count(css("dialog .offer")) == 10 and tab.is_disabled("Stock Faucets for $2,800")
  tab.click("Stock Light bulbs for $500")
  expect numbers(tab, "#cash, .bay-bulbs .figure") == [2000, 0]
  expect tab.texts(css("#clipboard h2")) == ["Light bulbs"]
  tab.click("Trade")
  wait(300ms)
  expect tab.has_text(css(".bay-bulbs"), "24 due Jan 4")
}

test "the clock stops for the catalog, and closing it buys nothing" {
  tab = open_game(game_on(0))
  tab.click("Trade")
  tab.click("Stock bay 6")
  wait(5s)
  tab.press("escape")
  expect tab.texts(css("#date, #cash")) == ["Jan 1", "$2,500"] and tab.count(css("dialog")) == 0
}

test "an offer's badge names its look-alike, or else its weakness" {
  tab = open_game(game_on(0))
  tab.click("Stock bay 5")
  for (line, badge) in [
    ("White paint", "Looks like Ivory paint"),
    ("Light bulbs", "Breaks easily"),
  ] {
    expect tab.texts(css(".offer:has([aria-label^='Stock {line}']) .badge")) == [badge]
  }
}
