import test_tabs { css, wait }
import ../helpers { numbers, open_game }
import ../rules/sample_games { game_on, game_with }

with test_tabs

test "the stock book lists the records, and shares its settings with the clipboard" {
  tab = open_game(game_on(30))
  records = numbers(tab, ".bay .figure")
  tab.click("Stock book")
  expect numbers(tab, "tbody tr > :nth-child(2)") == records
  expect numbers(tab, "tbody tr > :nth-child(3)")[0] == 12

  tab.type("Round for Hinges", "Quarterly · $80 a year")
  for entry in ["15", "99", "-1", ""] {
    tab.type("Level for Hinges", entry)
    tab.press("tab")
    expect tab.value("Reorder level") == "15" and tab.value("Counting round") == "quarterly"
  }
}

test "one choice puts every line on a round" {
  tab = open_game(game_on(0))
  tab.type("Count every line", "Weekly")
  tab.click("+1 week")
  expect numbers(tab, "#wages") == [20 + 25 + 25 + 15] and tab.value("Count every line") == "weekly"
  tab.type("Counting round", "Never · $0 a year")
  expect tab.value("Count every line") == ""
}

test "a half-typed level survives the passing days" {
  tab = open_game(game_on(30))
  tab.click("Stock book")
  tab.click("Trade")
  tab.type("Level for Hammers", "2")
  wait(2s)
  expect tab.value("Level for Hammers") == "2"
}

test "the bay and the stock book both give the days since the last sale" {
  game = game_on(30)
  quiet = game.shop.diary(:hinges).closings.reversed().find_where(it => it.trade.sold > 0)
    else panic("some were sold")
  tab = open_game(game)
  expect tab.texts(css(".bay-hinges .quiet")) == ["Quiet {quiet}d"]
  tab.click("Stock book")
  expect numbers(tab, "tbody tr > :nth-child(4)")[0] == quiet
}

test "a line that has never sold has been quiet for every day that it has traded" {
  tab = open_game(game_with(:silence_alarm, day: 6, seed: 100))
  expect tab.texts(css(".bay-hammers .quiet")) == ["Quiet 6d"]
  expect tab.has_text(css(".owned"), "shown stock, unsold and uncounted, for 6 days in a row")
  tab.click("Stock book")
  expect numbers(tab, "tbody tr > :nth-child(4)")[3] == 6
}
