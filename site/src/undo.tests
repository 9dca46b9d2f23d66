// Undo on the page: when it's offered, what it brings back, and where its button is.
import test_tabs { BoundingBox, BrowserTab, css, open_tab, wait }
import ./helpers { has_saved, numbers, open_game, open_on_phone }
import ./rules/game { Game }
import ./rules/sample_games { game_counting, game_on, game_with, padlock_shop_after }

with test_tabs

const undo = ".undo"

// The cash, and then what Undo says, if it's there.
fn offer(tab: BrowserTab) -> List<Text> { tab.texts(css("#cash, .undo > *")) }

test "a year after the delivery scanner is undone, the review is that of no decisions" {
  set_time_limit(120s)
  tab = open_game(game_on(0))
  expect offer(tab) == ["$2,500"]
  tab.click("Buy Delivery scanner for $2,400")
  expect offer(tab) == ["$100", "Undo · $2,400", "Delivery scanner"]
  tab.click("Undo Delivery scanner for $2,400")
  expect offer(tab) == ["$2,500"] and tab.is_enabled("Buy Delivery scanner for $2,400")
  for _ in 0..52 { tab.press("w") }
  expect has_saved(tab, game_on(364)) and tab.is_visible("Open year 2")
  review = tab.screen()
  tab.reload()
  expect tab.screen() == review
}

test "two purchases are undone one at a time, and the line isn't in the year's review" {
  set_time_limit(120s)
  tab = open_game(game_on(0))
  for button in ["Buy Silence alarm for $400", "Stock bay 5", "Stock Padlocks for $1,400"] {
    tab.click(button)
  }

  expect offer(tab) == ["$700", "Undo · $1,400", "Padlocks"] and not tab.is_visible("Stock bay 5")
  tab.click(css(undo))
  expect offer(tab) == ["$2,100", "Undo · $400", "Silence alarm"] and tab.is_visible("Stock bay 5")
  tab.click(css(undo))
  expect offer(tab) == ["$2,500"]
  for _ in 0..52 { tab.press("w") }
  expect tab.is_visible("Open year 2")
  expect tab.has_text(css("main"), "Hammers") and not tab.has_text(css("main"), "Padlocks")
}

test "when a new line is undone, the clipboard goes back to the first line" {
  tab = open_game(game_on(0))
  for button in ["Stock bay 5", "Stock Light bulbs for $500"] { tab.click(button) }
  expect tab.texts(css("#clipboard h2")) == ["Light bulbs"]
  tab.click(css(undo))
  expect tab.texts(css("#cash, #clipboard h2")) == ["$2,500", "Hinges"]
}

test "looking around keeps the offer, and a free decision ends it for good" {
  tab = open_game(game_on(0))
  tab.click("Buy Till scanner for $900")
  tab.click(css(".bay-hammers"))
  for button in ["Fast", "How to play", "Back to the shop", "Stock bay 5", "Close"] {
    tab.click(button)
  }

  expect offer(tab) == ["$1,600", "Undo · $900", "Till scanner"]
  for level in ["20", tab.value("Reorder level")] {
    tab.type("Reorder level", level)
    expect offer(tab) == ["$1,600"]
  }

  tab.click("Buy Silence alarm for $400")
  tab.click("Undo Silence alarm for $400")
  expect offer(tab) == ["$1,600"] and tab.texts(css(".owned h3")) == ["Till scanner"]
}

test "a passing day ends the offer, and its bills have none" {
  tab = open_game(game_on(0))
  tab.click("Buy Silence alarm for $400")
  tab.click("+1 week")
  accounts = game_on(7).shop.accounts
  expect accounts.rent == 90 and numbers(tab, "#cash") == [accounts.cash() - 400]
  expect tab.texts(css("#date, .owned h3, .undo")) == ["Jan 8", "Silence alarm"]
}

test "a paid look at a shelf has no Undo, and ends the offer before it" {
  tab = open_game(game_on(30))
  tab.click("Buy Silence alarm for $400")
  expect tab.count(css(undo)) == 1
  for button in each<List<Text>>(
    ["Count · $20"],
    ["Hunt lost boxes · $50"],
    ["Drop this line", "Drop it"],
  ) {
    tab.click(button)
  }

  expect numbers(tab, "#wages")[0] > 0 and tab.count(css(undo)) == 0
}

// Finds a shop with six bays that has just $9,000 on some morning.
fn with_nine_thousand() -> Game {
  for seed in 0..1000 {
    var game = game_counting(:four_weekly, new_lines: [:padlocks], seed: seed)
    while game.shop.day < 350 {
      game.pass_days(1)
      if game.shop.accounts.cash() == 9000 { return game }
    }
  }

  panic("no shop had just $9,000")
}

test "taking over next door stops the clock, and undoing it leaves the rent as it was" {
  set_time_limit(120s)
  var game = with_nine_thousand()
  tab = open_game(game)
  tab.click("Trade")
  tab.click(css(".extend"))
  wait(2s)
  expect offer(tab) == ["$1,000", "Undo · $8,000", "Take over next door"]
  expect tab.count(css(".bay:not(.extend)")) == 9 and tab.is_visible("Trade")
  tab.click(css(undo))
  wait(2s)
  expect offer(tab) == ["$9,000"] and tab.has_text(css(".extend"), "for $8,000,")
  expect tab.count(css(".bay:not(.extend)")) == 6 and tab.is_visible("Trade")

  rent = copy game.shop.accounts.rent
  game.pass_days(7)
  tab.click("+1 week")
  expect game.shop.accounts.rent == rent + 90
  expect numbers(tab, "#cash") == [game.shop.accounts.cash()] and has_saved(tab, game)
}

fn padlock_shop_opening(year: Int) -> Game {
  var game = padlock_shop_after(year - 1)
  game.decide(:next_year)
  game
}

test "the second extension costs more and is the last, and each is undone at its own price" {
  tab = open_game(padlock_shop_opening(4))
  expect tab.is_visible("Year 4 of 5") and offer(tab) == ["$29,391"]
  tab.click(css(".extend"))
  expect numbers(tab, "#cash") == [21_391] and tab.has_text(css(".extend"), "for $18,000,")
  tab.click(css(".extend"))
  expect offer(tab) == ["$3,391", "Undo · $18,000", "Take over next door"]
  expect tab.count(css(".bay")) == 12 and tab.count(css(".extend")) == 0
  tab.click(css(undo))
  expect offer(tab) == ["$21,391", "Undo · $8,000", "Take over next door"]
  expect tab.count(css(".bay:not(.extend)")) == 9
}

test "a builder is still waiting after a purchase is undone, and his answer has no Undo" {
  tab = open_game(game_with(:builders_desk, day: 7))
  before = tab.screen()
  tab.click("Buy Silence alarm for $400")
  tab.click("Undo Silence alarm for $400")
  expect tab.screen() == before and tab.is_disabled("Trade") and tab.is_disabled("+1 week")
  tab.click("Buy Silence alarm for $400")
  tab.click(each("Decline", "Promise"))
  expect offer(tab) == ["$220"]
}

test "two tabs take turns to buy and undo, and never refund anything twice" {
  (first, second) = (open_game(game_on(0)), open_tab("/"))
  first.click("Buy Till scanner for $900")
  second.click("Buy Silence alarm for $400")
  first.click("Undo Silence alarm for $400")
  for tab in [first, second] {
    expect offer(tab) == ["$1,600", "Undo · $900", "Till scanner"]
  }

  second.click("Undo Till scanner for $900")
  for tab in [first, second] {
    expect offer(tab) == ["$2,500"] and has_saved(tab, game_on(0))
  }
}

fn tap_again(tab: BrowserTab) {
  tab.pointer_down()
  tab.pointer_up()
}

fn is_within(box: BoundingBox, width: Int, height: Int) -> Bool {
  box.x >= 0.0
    and box.y >= 0.0
    and box.x + box.width <= F64(width)
    and box.y + box.height <= F64(height)
}

test "on a phone, Undo is in sight, survives a second tap and a reload, and works in either tab" {
  first = open_game(game_on(0))
  first.resize(360, 640)
  first.click("Buy Till scanner for $900")
  box = first.bounding_box(css(undo))
  expect first.bounding_box(css("#top")).y < -640.0
  expect is_within(box, 360, 640) and box.height >= 44.0
  tap_again(first)
  first.reload()
  second = open_tab("/")
  for tab in [first, second] {
    expect offer(tab) == ["$1,600", "Undo · $900", "Till scanner"]
  }

  each(first, second).click(css(undo))
  for tab in [first, second] { expect offer(tab) == ["$2,500"] }
}

test "at any size, a second tap on a purchase or on its Undo does nothing, and the bar holds still" {
  set_time_limit(120s)
  game = with_nine_thousand()
  (width, height) = each((320, 568), (740, 360), (1280, 800))
  tab = open_game(game)
  tab.resize(width, height)
  for button in [".offer:nth-child(2) button", ".offer:last-child button", ".extend"] {
    tab.hover(css(button))
    bar = tab.bounding_boxes(css(".clock-bar, .clock-bar .row button"))
    tab.click(css(button))
    bought = offer(tab)
    expect is_within(tab.bounding_box(css(undo)), width, height)
    expect tab.bounding_boxes(css(".clock-bar, .clock-bar .row button")) == bar
    tap_again(tab)
    expect offer(tab) == bought

    // A new bay may have taken next door's place, and that only opens the catalog.
    if button == ".extend" { tab.press("escape") }
    tab.click(css(undo))
    tap_again(tab)
    expect has_saved(tab, game) and tab.is_visible("Trade") and tab.count(css("dialog")) == 0
  }

  expect not tab.overflows_horizontally(css("html"))
}

test "a tap on what has taken a purchase's place is ignored for just half a second" {
  set_time_limit(120s)
  pause = each(450ms, 550ms)
  tab = open_on_phone(padlock_shop_opening(4))
  tab.resize(740, 360)
  tab.hover(css(".extend"))
  (box, page) = (tab.bounding_box(css(".extend")), tab.bounding_box(css("body")))
  tab.tap(css(".extend"))
  wait(pause)

  // A free bay is there now, which opens the catalog.
  tab.finger_down(css("body"), box.x + box.width / 2.0, box.y + box.height / 2.0 - page.y)
  tab.finger_up()
  expect numbers(tab, "#cash") == [21_391] and tab.is_visible(css("dialog")) == (pause > 500ms)
}

test "two quick taps on Undo take back two purchases" {
  tab = open_on_phone(game_with(:silence_alarm))
  tab.tap("Buy Till scanner for $900")
  wait(1s)
  for _ in 0..2 { tab.tap(css(undo)) }
  expect offer(tab) == ["$2,500"]
}

test "no button of the catalog can be where Undo appears" {
  (width, height) = each((360, 640), (740, 360), (1280, 1000))
  tab = open_game(game_on(0))
  tab.resize(width, height)
  tab.click("Stock bay 5")
  wait(1s)
  catalog = tab.bounding_box(css("dialog"))
  tab.click("Stock Padlocks for $1,400")
  box = tab.bounding_box(css(undo))
  expect is_within(catalog, width, height) and box.y + box.height <= catalog.y
}
