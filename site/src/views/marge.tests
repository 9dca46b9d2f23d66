import test_tabs { css, wait }
import ../helpers { open_game }
import ../rules/books { books_of }
import ../rules/sample_games { game_counting, game_on, game_with, promising }
import ../rules/shop { Shop }

with test_tabs

test "Marge stops the clock over the hinges, counts them, and suggests a round" {
  tab = open_game(game_on(0))
  tab.click(css(".bay-hammers"))
  tab.click("Trade")
  wait(20s)
  expect tab.is_visible("Trade")
  expect tab.has_text(css("#remark"), "Hinges: not one sold in 6 days. The computer says twelve")
  tab.click("Go and look · $20")
  expect tab.has_text(css("#remark"), "the computer said 12, and I found 0")
  expect tab.texts(css("#wages, #clipboard h2")) == ["$20", "Hinges"]
  tab.type("Counting round", "Every 4 weeks · $260 a year")
  expect tab.has_text(css("#remark"), "empty bay")
}

test "she doesn't stop the clock again for a shopkeeper who ignores her" {
  tab = open_game(game_on(0))
  tab.click("Trade")
  wait(20s)
  tab.click("Trade")
  wait(20s)
  expect tab.is_visible("Pause")
}

const clock_stopped = "Marge has stopped the clock for a word."

test "she says that it was she who stopped the clock, at the fastest speed too" {
  tab = open_game(game_on(0))
  for button in ["Fast", "Trade"] { tab.click(button) }
  wait(730ms)
  expect tab.texts(css("#date, .run")) == ["Jan 11", "Pause"] and not tab.is_visible(clock_stopped)
  wait(2s)
  expect tab.texts(css("#date, .run")) == ["Jan 21", "Trade"] and tab.is_visible(clock_stopped)
}

test "she doesn't stop the clock if her day went by in a skipped week" {
  tab = open_game(game_on(0))
  for _ in 0..4 { tab.press("w") }
  tab.click("Trade")
  wait(3s)
  expect tab.texts(css("#date, .run")) == ["Feb 8", "Pause"] and tab.count(css(".toast")) == 0
}

test "with nothing to report she makes small talk, which changes after six weeks" {
  tab = open_game(game_counting(:weekly, new_lines: [:bulbs, :tapes], day: 41))
  expect tab.texts(css("#date, #remark"))
    == ["Feb 11", "The computer has never once walked down aisle two."]
  tab.click("Trade")
  wait(300ms)
  expect tab.texts(css("#date, #remark")) == [
    "Feb 12",
    "A high reorder level forgives a wrong record, but you pay storage on every spare.",
  ]
}

test "she offers a count after a forfeit, until it's made or the shop trades on" {
  var game = game_with(:builders_desk, day: 7)
  game.decide(:promise)
  game.pass_days(5)
  tab = open_game(game)
  tab.click(css(".bay-hammers"))
  expect tab.has_text(css("#remark"), "Hinges: we hadn't enough on the shelf for the builder.")
  button = each("Go and look · $20", "+1 week")
  tab.click(button)
  expect tab.is_visible("Counted on Jan 13") == (button != "+1 week")
  expect not tab.has_text(css("#remark"), "builder")
}

test "she offers no such count once the line has been dropped" {
  var game = game_with(:builders_desk, day: 7)
  game.decide(:promise)
  game.pass_days(5)
  game.decide(:drop_line(:hinges))
  expect open_game(game).texts(css("#date, #remark"))
    == ["Jan 13", "We pay rent on an empty bay, same as a full one."]
}

test "she doesn't say that a promised line won't be ordered, or stop the clock afresh after it" {
  tab = open_game(promising(1, call => call.product == :hinges and call.day == 48))
  expect tab.has_text(css("#remark"), "The computer says twelve, and a builder is counting on it.")
  tab.click("Trade")
  wait(5s)
  expect tab.has_text(css("#remark"), "we hadn't enough")
  tab.click("Trade")
  wait(1s)
  expect tab.has_text(css("#remark"), "so it won't order any") and tab.is_visible("Pause")
}

test "a forfeit on the year's last day is told at once, and she offers its count in the new year" {
  game = promising(12, call => call.product == :hinges and call.units == 24 and call.due == 363)
  tab = open_game(game)
  for _ in 0..2 { tab.press("w") }
  expect tab.has_text(css(".toast"), "24 × Hinges on Dec 30, and left with nothing.")
  tab.click("Open year 2")
  expect tab.has_text(css("#builders-news"), "on Dec 30, year 1, and left with nothing.")
  expect tab.is_visible("Go and look · $20")
  tab.click("+1 week")
  expect tab.texts(css("#date")) == ["Jan 8"]
}

test "she doesn't blame the till for a line that has no look-alike on sale" {
  (game, date, line) = each(
    (game_counting(:four_weekly, day: 31, seed: 40), "Feb 1", "Hinges"),
    (
      game_counting(:four_weekly, new_lines: [:white_paint], day: 84, seed: 125),
      "Mar 26",
      "White paint",
    ),
  )
  expect open_game(game).texts(css("#date, #remark"))
    == [date, "It says we have less than no {line}. A count would tell us why."]
}

test "she wonders about the till until the look-alike is dropped" {
  tab = open_game(game_counting(:four_weekly, day: 31, seed: 3))
  expect tab.texts(css("#date, #remark")) == [
    "Feb 1",
    "It says we have less than no Screws #10. Someone may be ringing up the wrong thing.",
  ]
  for button in [css(".bay-short_screws"), "Drop this line", "Drop it"] { tab.click(button) }
  expect tab.texts(css("#remark"))
    == ["It says we have less than no Screws #10. A count would tell us why."]
}

const look_alikes: List<(Product, Product)> = [
  (:short_screws, :long_screws), (:white_paint, :ivory_paint),
]

test "of any line in any shop, she wonders about the till just if it could mix that line up" (
  others: List<Product>,
) {
  product = each(Product.all)
  on_sale = Product.all.filter(it => it == product or others.has(it))
  can_be_mixed_up = look_alikes.any(
    ((a, b)) => (product == a or product == b) and on_sale.has(a) and on_sale.has(b)
  )
  guess = if can_be_mixed_up {
    "Someone may be ringing up the wrong thing."
  } else {
    "A count would tell us why."
  }

  expect remark(:below_zero(product), books_of(Shop { ..Shop(1), on_sale }))
    == "It says we have less than no {product.label}. {guess}"
}
