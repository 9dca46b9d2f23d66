import test_tabs { css }
import ../helpers { game_on, open_game }

with test_tabs

test "a bay doesn't put two orders on the later one's date" {
  var game = game_on(0)
  for level in [12, 24] {
    game.decide(:set_level(:hammers, level))
    game.pass_days(2)
  }

  // A dozen comes on Jan 7, and another on Jan 9.
  expect game.shop.line(:hammers).boxes_due == [6, 8]
  expect open_game(game).texts(css(".bay-hammers .bay-news")) == ["24 by Jan 9"]
}
