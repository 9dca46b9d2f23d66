// Wherever a control is, it takes just the sum that it names.
import test_tabs { css }
import ./helpers { has_saved, numbers, open_game }
import ./rules/game { Game }
import ./rules/sample_games { game_counting }

with test_tabs

// This shop can afford anything, and its hinges have long been on the books and off the shelf.
fn rich_game() -> Game {
  var game = game_counting(:four_weekly, new_lines: [:padlocks])
  game.decide(:set_round(:hinges, :no_round))
  game.pass_days(360)
  game
}

// The first sum of money in the text, or 0 if there's none.
fn first_sum(text: Str) -> Int {
  rest = text.cut('$').1 else return 0
  figure = rest.cut(' ').0
  figure.replace(",", "").to_int() else panic("not a sum: {figure}")
}

test "whatever takes money first says how much" {
  set_time_limit(120s)
  is_counted = each(false, true)
  var game = rich_game()
  if is_counted { game.decide(:count(:hinges)) }

  // Each has the button that opens its dialog, where its price is, and the button that pays.
  var offers: List<(Str?, Str, Str)> = [
    (none, ".looking button:last-child", ".looking button:last-child"),
    (none, ".extend", ".extend"),
    (none, ".offer:nth-child(4) button", ".offer:nth-child(4) button"),
    (none, ".offer:last-child button", ".offer:last-child button"),
    ("Stock bay 6", "dialog .offer:first-child button", "dialog .offer:first-child button"),
    ("Drop this line", "dialog", "dialog button:last-child"),
  ]
  if not is_counted {
    offers.extend([(none, ".count", ".count"), (none, ".marge button", ".marge button")])
  }

  (opener, label, button) = each(offers)
  tab = open_game(game)
  if opener is some(name) { tab.click(name) }
  price = first_sum(tab.texts(css(label))[0])
  tab.click(css(button))
  expect not has_saved(tab, game)
  expect numbers(tab, "#cash") == [game.shop.accounts.cash() - price]
}
