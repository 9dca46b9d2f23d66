// The page as a whole. Each subject has its tests in a file of its own.
import test_tabs { css, open_tab, wait }
import ./helpers { numbers, open_game }
import ./rules/game { Game }
import ./rules/sample_games { game_on, game_with, year_with_builders }

with test_tabs

test "the example in README.md plays as it says, whatever the luck" {
  seed = each<Int?>(none, 1, 2, 40)
  tab = if seed is some(known) { open_game(Game(known)) } else { open_tab("/") }
  if seed is none { tab.click("Take the keys") }
  for _ in 0..8 { tab.click("+1 week") }
  expect tab.texts(css("#date, .bay-hinges .figure")) == ["Feb 26", "12"]
  tab.click("Count · $20")
  expect numbers(tab, ".reconciliation b") == [12, -12, 0]
    and tab.has_text(css(".slip"), "Box left")
  tab.click("Hunt lost boxes · $30")
  expect tab.is_visible("The hunt on Feb 26 found 12, which were shelved and booked in.")
  tab.type("Counting round", "Every 4 weeks · $260 a year")
  tab.click("Trade")
  wait(300ms)
  expect tab.texts(css("#date")) == ["Feb 27"]
}

test "random clicks never break the page" {
  set_time_limit(120s)
  open_game(game_on(each(20, 357))).run_random_steps(60)
}

test "nor do they with a builder on the phone, or in the review" {
  set_time_limit(120s)
  open_game(
    if each(true, false) { game_with(:builders_desk, day: 7) } else { year_with_builders() }
  ).run_random_steps(60)
}

test "the shop and the replay fit a phone" {
  tab = open_game(game_on(each(40, 364)))
  tab.resize(360, 740)
  expect not tab.overflows_horizontally(css("html"))
}
