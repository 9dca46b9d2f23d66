import test_tabs { css, wait }
import ../helpers { game_on, heights, missed_in, numbers, open_game }
import ../rules/products { Product }
import ../rules/trade { Today }

with test_tabs

test "the year ends in a replay, which stops on its last day at the headline's total" {
  game = game_on(364)
  missed = missed_in(game)
  tab = open_game(game_on(360))
  expect tab.count(css(".real")) == 0
  tab.click("+1 week")
  expect tab.texts(css("#replay-date")) == ["Jan 1"]
  expect tab.has_text(
    css(".headline"),
    "You sold ${game.shop.accounts.sales.with_commas()}. Another ${missed.with_commas()} walked",
  )

  tab.type("Day of the replay", "355")
  tab.click("Play the replay")
  wait(2s)
  expect tab.texts(css("#replay-date")) == ["Dec 30"]
  expect numbers(tab, "#missed-so-far") == [missed] and numbers(tab, ".missed b").sum() == missed
  tab.click("Play the replay")
  expect tab.texts(css("#replay-date")) == ["Jan 1"]
}

test "the replay shows twelve recorded hinges beside a bare shelf, and prices the customers" {
  tab = open_game(game_on(364))
  tab.type("Day of the replay", "49")
  wait(1s)
  customers = List.filled_by(50, day => Today { seed: 1, day }.customers_for(:hinges)).sum()
  expect numbers(tab, ".bay-hinges .figure") == [12, 0]
  expect tab.count(css(".screen .bay-hinges .unit")) == 12
  expect tab.count(css(".real .bay-hinges .unit")) == 0
  expect tab.count(css(".real .bay-hinges .phantom")) == 12
  expect numbers(tab, ".bay-hinges .missed b") == [(customers - 12) * 14]
  expect tab.texts(css(".bay-hinges .lost")) == ["1 box lost"]
}

test "the mistakes on the page lead from one wall's figure to the other's, in a later year too" {
  var game = game_on(364)
  game.decide(:next_year)
  game.decide(:set_round(:short_screws, :quarterly))
  game.pass_days(364)
  tab = open_game(game)
  for product in game.shop.on_sale {
    tab.click(css(".real .bay-{product.name}"))
    for day in [0, 89, 90, 170, 363] {
      tab.type("Day of the replay", "{day}")
      audit = game.shop.diary(product).closings[day].audit
      expect numbers(tab, ".bay-{product.name} .figure") == [audit.recorded, audit.shelf]
      expect numbers(tab, ".said b, .found b") == [audit.recorded, audit.shelf]
      expect audit.recorded + numbers(tab, ".reconciliation li b").sum() == audit.shelf
    }
  }
}

test "the chart draws both stocks, the counts and the days of phantom stock" {
  var game = game_on(40)
  game.decide(:count(:hinges))
  game.pass_days(364)
  tab = open_game(game)
  tab.type("Day of the replay", "7")
  tab.click(css(".screen .bay-hinges"))
  audits = game.shop.diary(:hinges).closings.map(it => it.audit)
  expect heights(tab, ".recorded-line") == audits.map(it => it.recorded)
  expect heights(tab, ".real-line") == audits.map(it => it.shelf)
  expect (tab.attribute(css(".count-mark"), "d") else "").starts_with("M40 ")
  expect (tab.attribute(css(".today"), "d") else "").starts_with("M7.5 ")
  shading = tab.attribute(css(".shaded"), "d") else ""
  expect audits.all(it => shading.contains("M{it.day} ") == (it.recorded > 0 and it.shelf == 0))
}

test "a year with nothing on sale still ends, and the next one opens" {
  var game = game_on(364)
  game.decide(:next_year)
  for product in Product.all { game.decide(:drop_line(product)) }
  game.pass_days(364)
  game.decide(:next_year)
  game.pass_days(364)
  tab = open_game(game)
  expect tab.has_text(css(".headline"), "You sold $0. Nobody was turned away")
  tab.click("Open year 4")
  expect tab.is_visible("Year 4 of 5") and tab.texts(css("#date, #sales")) == ["Jan 1", "$0"]
}
