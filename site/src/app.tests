// The page as a whole. Each subject has its tests in a file of its own.
import test_tabs { css }
import ./helpers { open_game }
import ./rules/sample_games { game_on, game_with, year_with_builders }

with test_tabs

test "random clicks never break the page" {
  set_time_limit(120s)
  open_game(game_on(each(20, 357))).run_random_steps(60)
}

test "nor do they with a builder on the phone, or in the review" {
  set_time_limit(120s)
  open_game(
    if each(true, false) { game_with(:builders_desk, day: 7) } else { year_with_builders() }
  ).run_random_steps(60)
}

test "the shop and the replay fit a phone" {
  tab = open_game(game_on(each(40, 364)))
  tab.resize(360, 740)
  expect not tab.overflows_horizontally(css("html"))
}
