import test_tabs { css, wait }
import ../helpers { heights, numbers, open_game }
import ../rules/sample_games { game_on }

with test_tabs

test "paying for a count shows the empty shelf and its cause, and sets off an order" {
  tab = open_game(game_on(30))
  cash = numbers(tab, "#cash")[0]
  expect tab.is_visible("Nobody has looked at this shelf yet.")
  expect numbers(tab, ".bay-hinges .figure") == [12]

  tab.double_click("Count · $20")
  expect numbers(tab, "#cash, #wages") == [cash - 20, 20]
  expect tab.is_disabled("Count · $20") and tab.is_visible("Counted on Jan 31")
  expect numbers(tab, ".reconciliation b") == [12, -12, 0]
  expect tab.count(css(".slip .phantom")) == 12 and tab.count(css(".slip .unit")) == 0
  expect tab.has_text(css(".reconciliation li"), "Box left")
  expect numbers(tab, ".bay-hinges .figure") == [0] and tab.count(css(".bay-hinges .unit")) == 0

  tab.click("Trade")
  wait(300ms)
  expect tab.is_visible(css(".bay-hinges .bay-news span", text: "12 due Feb 4"))
}

test "a hunt brings back the lost box" {
  tab = open_game(game_on(30))
  tab.click("Hunt lost boxes · $50")
  expect tab.is_visible("The hunt on Jan 31 found 12, which were shelved and booked in.")
  expect numbers(tab, "#wages, .bay-hinges .figure") == [50, 12]
}

test "hunts that find nothing say so, and go on the overdraft, which Marge notices" {
  tab = open_game(game_on(0))
  tab.click("Buy Delivery scanner for $2,400")
  for (line, price) in [
    ("hinges", 50), ("short_screws", 55), ("long_screws", 55), ("hammers", 45),
  ] {
    tab.click(css(".bay-{line}"))
    tab.click("Hunt lost boxes · ${price}")
  }

  expect tab.texts(css("#cash, #wages")) == ["−$105", "$205"]
  expect tab.texts(css(".slip li, .hunt-result"))
    == ["No mistakes to account for.", "The hunt on Jan 1 found no lost boxes."]
  tab.click("Trade")
  wait(300ms)
  expect tab.texts(css("#date, #cash, #remark"))
    == ["Jan 2", "−$49", "We're overdrawn. The bank will cover orders and wages, but nothing new."]
}

test "settings belong to the line that was picked, and take effect" {
  tab = open_game(game_on(0))
  tab.click(css(".bay-hammers"))
  tab.type("Reorder level", "24")
  tab.type("Counting round", "Weekly · $780 a year")
  tab.click(css(".bay-hinges"))
  expect tab.value("Reorder level") == "8" and tab.value("Counting round") == "no_round"
  tab.click("+1 week")
  expect numbers(tab, "#wages") == [15] and numbers(tab, ".bay-hammers .figure")[0] > 24
}

test "the clipboard's chart draws the record, and not the shelf" {
  game = game_on(30)
  tab = open_game(game)
  expect heights(tab, ".recorded-line")
    == game.shop.diary(:hinges).closings.map(it => it.audit.recorded)
  expect heights(tab, ".recorded-line").last() == 12
  expect tab.attribute(css(".level-line"), "d") == "M0 8H364"
  expect tab.attribute(css(".plot svg"), "viewBox") == "0 -24 364 24"
  expect numbers(tab, ".tick") == [0, 12, 24]
}

test "dropping a line asks first, and every line can go" {
  tab = open_game(game_on(0))
  tab.click("Drop this line")
  tab.click("Keep it")
  expect tab.count(css(".bay.free")) == 2
  for _ in 0..4 {
    tab.click("Drop this line")
    tab.click("Drop it")
  }

  // The stock cost $336, and the four counts cost $85.
  expect numbers(tab, "#cash") == [2500 + 168 - 85] and tab.count(css(".bay.free")) == 6
  expect tab.is_visible("Nothing is on sale. Stock a free bay.")
}

test "dropping a line that has just been counted doesn't ask for another count's wage" {
  tab = open_game(game_on(0))
  tab.click("Count · $20")
  tab.click("Drop this line")
  expect tab.has_text(css("dialog"), "half its cost") and not tab.has_text(css("dialog"), "You pay")
}
