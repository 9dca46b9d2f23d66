import test_tabs { css, wait }
import ../helpers { missed_in, numbers, open_game }
import ../rules/sample_games { game_on, padlock_shop_after }

with test_tabs

test "the fifth year ends the lease, with each year's figures and a fresh start" {
  var game = game_on(0), years = List<Text>()
  for _ in 0..5 {
    game.pass_days(364)
    missed = missed_in(game)
    years.push("${game.shop.accounts.sales.with_commas()} sold, ${missed.with_commas()} missed")
    game.decide(:next_year)
  }

  tab = open_game(game)
  stock = game.shop.lines.sum(line => line.stock.shelf * line.product.cost)
  expect numbers(tab, "#worth") == [game.shop.accounts.cash() + stock]
  expect tab.texts(css(".finale li span")) == years
  expect tab.is_visible("“A museum of empty shelves”") and tab.count(css(".onward")) == 0

  tab.click("Play again")
  tab.reload()
  expect tab.is_visible("Year 1 of 5") and tab.texts(css("#date, #cash")) == ["Jan 1", "$2,500"]
}

test "the rank is the first thing in year 5's review, and in no other" {
  var game = game_on(364)
  year = each(4, 5)
  for _ in 1..year {
    game.decide(:next_year)
    game.pass_days(if game.shop.year == year { 360 } else { 364 })
  }

  tab = open_game(game)
  tab.resize(360, 640)
  tab.click(css(".bay-hammers"))
  tab.click("+1 week")
  wait(1s)
  expect tab.count(css(".final-rank")) == if year == 5 { 1 } else { 0 }
  first = css(if year == 5 { ".final-rank h2" } else { ".headline h2" })
  expect tab.is_focused(first) and 0.0 < tab.bounding_box(first).y < 200.0
}

test "a middling shop gets its rank, and is told what the next one takes" {
  tab = open_game(padlock_shop_after(5))
  expect tab.texts(css(".final-rank h2, .final-rank h2 + p")) == [
    "“Worth a try on the way home”",
    "You leave with $50,025 in cash and real stock. They'd say better of you at $70,000.",
  ]
}
