import test_tabs { css, wait }
import ../helpers { has_saved, numbers, open_game }
import ../rules/game { Game }
import ../rules/sample_games { game_counting, game_on }

with test_tabs

test "a new line takes a bay, and is paid for, ordered and delivered" {
  tab = open_game(game_on(0))
  tab.click("Stock bay 5")
  expect tab.count(css("dialog .offer")) == 10 and tab.is_disabled("Stock Faucets for $2,800")
  tab.click("Stock Light bulbs for $500")
  expect numbers(tab, "#cash, .bay-bulbs .figure") == [2000, 0]
  expect tab.texts(css("#clipboard h2")) == ["Light bulbs"]
  tab.click("Trade")
  wait(300ms)
  expect tab.has_text(css(".bay-bulbs"), "24 due Jan 4")
}

test "the clock stops for the catalog, and closing it buys nothing" {
  tab = open_game(game_on(0))
  tab.click("Trade")
  tab.click("Stock bay 6")
  wait(5s)
  tab.press("escape")
  expect tab.texts(css("#date, #cash")) == ["Jan 1", "$2,500"] and tab.count(css("dialog")) == 0
}

test "equipment is bought once, and only with cash in hand" {
  tab = open_game(game_on(0))
  tab.click("Buy Till scanner for $900")
  expect numbers(tab, "#cash") == [1600] and tab.texts(css(".owned h3")) == ["Till scanner"]
  expect tab.is_disabled("Buy Delivery scanner for $2,400")
}

test "an extension adds three free bays" {
  tab = open_game(game_counting(:four_weekly, new_lines: [:padlocks], day: 360))
  cash = numbers(tab, "#cash")[0]
  tab.click(css(".extend"))
  expect numbers(tab, "#cash") == [cash - 8000] and tab.count(css(".bay.free")) == 1 + 3
  expect tab.is_disabled(css(".extend"))
}

test "dropping a line asks first, and every line can go" {
  tab = open_game(game_on(0))
  tab.click("Drop this line")
  tab.click("Keep it")
  expect tab.count(css(".bay.free")) == 2
  for _ in 0..4 {
    tab.click("Drop this line")
    tab.click("Drop it")
  }

  // The stock cost $336, and the four counts cost $85.
  expect numbers(tab, "#cash") == [2500 + 168 - 85] and tab.count(css(".bay.free")) == 6
  expect tab.is_visible("Nothing is on sale. Stock a free bay.")
}

test "dropping a line that has just been counted doesn't ask for another count's wage" {
  tab = open_game(game_on(0))
  tab.click("Count · $20")
  tab.click("Drop this line")
  expect tab.has_text(css("dialog"), "half its cost") and not tab.has_text(css("dialog"), "You pay")
}

// This shop can afford anything, and its hinges have long been on the books and off the shelf.
fn rich_game() -> Game {
  var game = game_counting(:four_weekly, new_lines: [:padlocks])
  game.decide(:set_round(:hinges, :no_round))
  game.pass_days(360)
  game
}

// The first sum of money in the text, or 0 if there's none.
fn first_sum(text: Str) -> Int {
  rest = text.cut('$').1 else return 0
  figure = rest.cut(' ').0
  figure.replace(",", "").to_int() else panic("not a sum: {figure}")
}

test "whatever takes money first says how much" {
  set_time_limit(120s)
  is_counted = each(false, true)
  var game = rich_game()
  if is_counted { game.decide(:count(:hinges)) }

  // Each has the button that opens its dialog, where its price is, and the button that pays.
  var offers: List<(Str?, Str, Str)> = [
    (none, ".looking button:last-child", ".looking button:last-child"),
    (none, ".extend", ".extend"),
    (none, ".offer:nth-child(4) button", ".offer:nth-child(4) button"),
    (none, ".offer:last-child button", ".offer:last-child button"),
    ("Stock bay 6", "dialog .offer:first-child button", "dialog .offer:first-child button"),
    ("Drop this line", "dialog", "dialog button:last-child"),
  ]
  if not is_counted {
    offers.extend([(none, ".count", ".count"), (none, ".marge button", ".marge button")])
  }

  (opener, label, button) = each(offers)
  tab = open_game(game)
  if opener is some(name) { tab.click(name) }
  price = first_sum(tab.texts(css(label))[0])
  tab.click(css(button))
  expect not has_saved(tab, game)
  expect numbers(tab, "#cash") == [game.shop.accounts.cash() - price]
}
