import test_tabs { css }
import ../helpers { numbers, open_game }
import ../rules/sample_games { game_on }

with test_tabs

test "equipment is bought once, and only with cash in hand" {
  tab = open_game(game_on(0))
  tab.click("Buy Till scanner for $900")
  expect numbers(tab, "#cash") == [1600] and tab.texts(css(".owned h3")) == ["Till scanner"]
  expect tab.is_disabled("Buy Delivery scanner for $2,400")
}
