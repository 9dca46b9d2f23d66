import test_tabs { css, wait }
import ../helpers { heights, missed_in, numbers, open_game }
import ../rules/calendar { date }
import ../rules/game { Game }
import ../rules/mistakes { Cause }
import ../rules/products { Product }
import ../rules/sample_games { count_every_line, game_on }
import ../rules/trade { Today }

with test_tabs

test "the year ends in a replay, which stops on its last day at the headline's total" {
  set_time_limit(120s)
  game = game_on(364)
  missed = missed_in(game)
  tab = open_game(game_on(360))
  expect tab.count(css(".real")) == 0
  tab.click("+1 week")
  expect tab.texts(css("#replay-date")) == ["Jan 1"]
  expect tab.has_text(
    css(".headline"),
    "You sold ${game.shop.accounts.sales.with_commas()}. Another ${missed.with_commas()} walked",
  )

  tab.type("Day of the replay", "355")
  tab.click("Play the replay")
  wait(2s)
  expect tab.texts(css("#replay-date")) == ["Dec 30"]
  expect numbers(tab, "#missed-so-far") == [missed] and numbers(tab, ".missed b").sum() == missed
  tab.click("Play the replay")
  expect tab.texts(css("#replay-date")) == ["Jan 1"]
}

test "the replay shows twelve recorded hinges beside a bare shelf, and prices the customers" {
  tab = open_game(game_on(364))
  tab.type("Day of the replay", "49")
  wait(1s)
  customers = List.filled_by(50, day => Today { seed: 1, day }.customers_for(:hinges)).sum()
  expect numbers(tab, ".bay-hinges .figure") == [12, 0]
  expect tab.count(css(".screen .bay-hinges .unit")) == 12
  expect tab.count(css(".real .bay-hinges .unit")) == 0
  expect tab.count(css(".real .bay-hinges .phantom")) == 12
  expect numbers(tab, ".bay-hinges .missed b") == [(customers - 12) * 14]
  expect tab.texts(css(".bay-hinges .lost")) == ["1 box lost"]
}

test "the mistakes on the page lead from one wall's figure to the other's, in a later year too" {
  set_time_limit(120s)
  var game = game_on(364)
  game.decide(:next_year)
  game.decide(:set_round(:short_screws, :quarterly))
  game.pass_days(364)
  tab = open_game(game)
  for product in game.shop.on_sale {
    tab.click(css(".real .bay-{product.name}"))
    for day in [0, 89, 90, 170, 363] {
      tab.type("Day of the replay", "{day}")
      audit = game.shop.diary(product).closings[day].audit
      expect numbers(tab, ".bay-{product.name} .figure") == [audit.recorded, audit.shelf]
      expect numbers(tab, ".said b, .found b") == [audit.recorded, audit.shelf]
      expect audit.recorded + numbers(tab, ".reconciliation li b").sum() == audit.shelf
    }
  }
}

test "the chart draws both stocks, the counts and the days of phantom stock" {
  var game = game_on(40)
  game.decide(:count(:hinges))
  game.pass_days(364)
  tab = open_game(game)
  tab.type("Day of the replay", "7")
  tab.click(css(".screen .bay-hinges"))
  audits = game.shop.diary(:hinges).closings.map(it => it.audit)
  expect heights(tab, ".recorded-line") == audits.map(it => it.recorded)
  expect heights(tab, ".real-line") == audits.map(it => it.shelf)
  expect (tab.attribute(css(".count-mark"), "d") else "").starts_with("M40 ")
  expect (tab.attribute(css(".today"), "d") else "").starts_with("M7.5 ")
  shading = tab.attribute(css(".shaded"), "d") else ""
  expect audits.all(it => shading.contains("M{it.day} ") == (it.recorded > 0 and it.shelf == 0))
}

test "a year with nothing on sale still ends, and the next one opens" {
  var game = game_on(364)
  game.decide(:next_year)
  for product in Product.all { game.decide(:drop_line(product)) }
  game.pass_days(364)
  game.decide(:next_year)
  game.pass_days(364)
  tab = open_game(game)
  expect tab.has_text(css(".headline"), "You sold $0. Nobody was turned away")
  tab.click("Open year 4")
  expect tab.is_visible("Year 4 of 5") and tab.texts(css("#date, #sales")) == ["Jan 1", "$0"]
}

// In its third year, this shop sells both paints, and drops the hammers from day 100 to day 199.
fn grown_game() -> Game {
  var game = game_on(0)
  for day in 0..3 * 364 {
    game.decide(:next_year)
    if game.shop.on_sale.size == game.shop.bays { game.decide(:extend) }
    for product in [Product.padlocks, :bulbs, :white_paint, :ivory_paint] {
      game.decide(:open_line(product))
    }

    if day % 91 == 0 { count_every_line(edit game, :four_weekly) }
    if day == 728 + 100 { game.decide(:drop_line(:hammers)) }
    if day == 728 + 200 { game.decide(:open_line(:hammers)) }
    game.pass_days(1)
  }

  game
}

test "the replay gives each kind of mistake its own date, words and sign" {
  set_time_limit(120s)
  game = grown_game()
  tab = open_game(game)
  for (product, cause, words, sign) in [
    (Product.hinges, Cause.misplaced, "Box left", -1),
    (Product.hinges, Cause.turned_up, "Lost box quietly shelved", 1),
    (Product.bulbs, Cause.short_delivery, "Box came short", -1),
    (Product.bulbs, Cause.broken, "Broken and swept up", -1),
    (Product.padlocks, Cause.stolen, "Pocketed", -1),
    (Product.ivory_paint, Cause.rung_as_twin, "Sold, but rung up as White paint", -1),
    (Product.ivory_paint, Cause.rung_for_twin, "White paint rung up as these", 1),
  ] {
    closing = game.shop.diary(product).closings
        .last_where(it => it.audit.mistakes.any(mistake => mistake.cause == cause))
      else panic("{product.label} met no {cause.name}")
    audit = closing.audit
    tab.type("Day of the replay", "{audit.day - 728}")
    tab.click(css(".real .bay-{product.name}"))
    amounts = numbers(tab, ".reconciliation li b")
    expect numbers(tab, ".said b, .found b") == [audit.recorded, audit.shelf]
    expect amounts.size == audit.mistakes.size and audit.recorded + amounts.sum() == audit.shelf
    for i, mistake in audit.mistakes {
      expect tab.texts(css(".reconciliation time"))[i] == date(mistake.day)
      expect tab.texts(css(".reconciliation li span"))[i].starts_with(words)
        == (mistake.cause == cause)
      if mistake.cause == cause { expect amounts[i] == sign * mistake.units }
    }
  }
}

test "a line that was dropped and stocked again keeps its own days in the replay" {
  set_time_limit(120s)
  game = grown_game()
  tab = open_game(game)
  tab.type("Day of the replay", "100")
  tab.click(css(".real .bay-hammers"))
  expect tab.texts(css(".bay-hammers .figure")) == ["–", "–"]
  expect tab.is_visible("This line wasn't on sale that day.")

  tab.type("Day of the replay", "200")
  expect numbers(tab, ".bay-hammers .figure") == [0, 0]

  tab.type("Day of the replay", "363")
  expect numbers(tab, "#missed-so-far") == [missed_in(game)]
  for product in game.shop.on_sale {
    stock = game.shop.line(product).stock
    expect numbers(tab, ".bay-{product.name} .figure") == [stock.recorded, stock.shelf]
  }
}
