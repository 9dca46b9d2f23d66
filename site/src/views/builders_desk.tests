import test_tabs { BrowserTab, css, open_tab, wait }
import ../helpers { numbers, open_game, stored_save }
import ../rules/line { Level }
import ../rules/sample_games { game_on, game_with }

with test_tabs

pub fn news(tab: BrowserTab) -> Text { tab.texts(css("#builders-news")).join("") }

pub fn card(tab: BrowserTab) -> List<Text> { tab.texts(css(".call h2, .call dd")) }

pub const first_card: List<Text> = [
  "15 × Hinges",
  "$315",
  "Jan 12",
  "$315",
  "18",
  "8 a week, all year",
  "None",
  "In time, takes 4 days",
]

test "the desk is bought, and its first call stops the clock or cuts a week short" {
  tab = open_game(game_on(3))
  expect tab.count(css("#builders")) == 0
  cash = numbers(tab, "#cash")[0]
  tab.click("Buy Builders' desk for $2,000")
  expect numbers(tab, "#cash") == [cash - 2000] and news(tab) == "No builder has called yet."
  for button in each<List<Text>>(["Trade"], ["+1 week"], ["Trade", "+1 week"]) { tab.click(button) }
  wait(5s)
  expect tab.texts(css("#date")) == ["Jan 8"] and tab.is_visible("Trade")
  expect news(tab) == "A builder is on the phone." and card(tab) == first_card
}

test "the card gives each day's boxes, and says which would come too late" {
  // On Mar 18 he wants 16 hammers in two days, and they take six.
  (level, due, words) = each<(Level, List<Int>, Text)>(
    (16, [77, 81], "12 on Mar 19 12 on Mar 23, too late"),
    (12, [81, 81], "24 on Mar 23, too late"),
  )
  var game = game_with(:builders_desk, day: 71)
  game.decide(:set_level(:hammers, level))
  game.pass_days(4)
  game.decide(:set_level(:hammers, 24))
  game.pass_days(1)
  expect game.shop.line(:hammers).boxes_due == due
  shown = card(open_game(game))
  expect shown[..4] == ["16 × Hammers", "$576", "Mar 20", "$576"]
  expect shown[6..] == [words, "Too late, takes 6 days"]
}

test "he waits while the shelf is counted from the card, and the lost box is hunted" {
  tab = open_game(game_with(:builders_desk, day: 7))
  tab.click(css(".bay-hammers"))
  tab.click("Count first · $20")
  expect numbers(tab, "#wages, .prospects .figure") == [20, 6]
  expect tab.is_disabled("Counted: 6 on the shelf")
    and tab.texts(css("#clipboard h2")) == ["Hinges"]
  tab.click("Hunt lost boxes · $30")
  expect tab.is_disabled("Counted: 18 on the shelf")
  tab.click("Promise")
  expect news(tab) == "You've promised 15 × Hinges for Jan 12, at $315."
}

test "a call is declined by its button, or by dropping the line" {
  tab = open_game(game_with(:builders_desk, day: 7))
  for button in each<List<Text>>(
    ["Decline"],
    ["Drop this line", "Drop it", "Stock bay 5", "Stock Hinges for $300"],
  ) {
    tab.click(button)
  }

  wait(300ms)
  expect news(tab) == "You declined a call for 15 × Hinges on Jan 8." and card(tab) == []
  tab.reload()
  expect news(tab) == "You declined a call for 15 × Hinges on Jan 8." and card(tab) == []
}

fn is_held(tab: BrowserTab) -> Bool { tab.is_disabled("Trade") and tab.is_disabled("+1 week") }

test "ten presses of +1 week end at the first call, which holds the day in every tab" {
  first = open_game(game_on(0))
  first.click("Buy Builders' desk for $2,000")
  first.click("+1 week")
  saved = stored_save(first)
  for _ in 0..9 {
    first.pointer_down()
    first.pointer_up()
  }

  second = open_tab("/")
  if each(false, true) { first.reload() }
  for tab in [first, second] {
    for key in ["w", "p"] { tab.press(key) }
    wait(1s)
    expect tab.texts(css("#date")) == ["Jan 8"] and card(tab) == first_card and is_held(tab)
    expect stored_save(tab) == saved
    expect tab.has_text(css(".call"), "even one short. No day passes until you answer.")
  }

  // The focus was on a button that's now greyed out, and the other keys are still heard.
  first.press("c")
  expect numbers(first, "#wages") == [20] and is_held(first)
}

test "an answer frees the day in every tab, and doesn't start the clock" {
  set_time_limit(120s)
  (first, second) = (open_game(game_with(:builders_desk, day: 6)), open_tab("/"))
  first.click("Trade")
  wait(1s)
  first.press("p")
  expect is_held(first) and is_held(second)
  for button in each<List<Text>>(["Promise"], ["Decline"], ["Drop this line", "Drop it"]) {
    first.click(button)
  }

  wait(1s)
  for tab in [first, second] {
    expect tab.texts(css("#date")) == ["Jan 8"]
    expect tab.is_enabled("Trade") and tab.is_enabled("+1 week")
  }

  first.click("Trade")
  wait(300ms)
  expect second.texts(css("#date")) == ["Jan 9"]
  second.click("+1 week")
  expect first.texts(css("#date")) != ["Jan 9"]
}

test "a reload and a second tab show the same card, and one answer does for both" {
  first = open_game(game_with(:builders_desk, day: 3))
  first.click("+1 week")
  first.reload()
  second = open_tab("/")
  expect card(first) == first_card and card(second) == first_card
  each(first, second).click("Promise")
  wait(1s)
  for tab in [first, second] {
    expect news(tab) == "You've promised 15 × Hinges for Jan 12, at $315."
    expect not tab.is_visible("Promise") and not tab.is_visible("Decline")
    expect tab.is_disabled("Drop this line")
  }
}

test "a promise shows on its own bay and clipboard, and holds the line until he has come" {
  tab = open_game(game_with(:builders_desk, day: 7))
  expect tab.texts(css(".bay-hinges .bay-news")) == ["Stock OK"]
  tab.click("Drop this line")
  expect tab.has_text(css("dialog"), "This declines the builder's call.")
  tab.click("Keep it")
  tab.click("Promise")
  expect tab.texts(css(".promised")) == ["15 promised Jan 12"]
  expect tab.texts(css(".bay-hinges :is(.figure, .promised, .bay-news)"))
    == ["18", "15 promised Jan 12", "To order"]
  expect tab.texts(css(".promise b")) == ["15 promised for Jan 12, at $315."]
  tab.click(css(".bay-hammers"))
  expect tab.count(css(".promise")) == 0 and not tab.is_disabled("Drop this line")
  tab.click(css(".bay-hinges"))
  tab.click("+1 week")
  expect tab.count(css(".promise, .promised")) == 0 and not tab.is_disabled("Drop this line")
}

test "a forfeit stops the clock on the next morning, and only then" {
  tab = open_game(game_with(:builders_desk, day: 7))
  tab.click("Promise")
  tab.click(each("Trade", "+1 week"))
  wait(5s)
  expect tab.texts(css("#date")) == ["Jan 13"] and tab.is_visible("Trade")
  expect news(tab)
    == "The builder came for 15 × Hinges on Jan 12, and left with nothing. You paid a forfeit of $315."
  expect tab.is_visible("Nobody has looked at this shelf yet.")
  tab.click("+1 week")
  expect tab.texts(css("#date")) == ["Jan 20"]
}

test "a kept promise is told once, and doesn't stop the clock" {
  var game = game_with(:builders_desk, day: 7)
  game.decide(:promise)
  game.pass_days(4)
  game.decide(:hunt(:hinges))
  tab = open_game(game)
  tab.click("+1 week")
  told = "The builder collected 15 × Hinges on Jan 12, and paid $315."
  expect news(tab) == told and tab.has_text(css(".toast"), told)
  expect tab.texts(css("#date")) == ["Jan 19"]
  wait(10s)
  tab.click("+1 week")
  expect news(tab) == told and tab.count(css(".toast")) == 0
}

test "on a phone, a call brings the whole card into sight, with buttons that fit a thumb" {
  tab = open_game(game_with(:builders_desk, day: 3))
  tab.resize(360, 640)
  tab.click(css(".bay-hammers"))
  wait(1s)
  tab.click("+1 week")
  wait(1s)
  (bar, desk) = (tab.bounding_box(css(".clock-bar")), tab.bounding_box(css("#builders")))
  expect bar.y + bar.height <= desk.y and desk.y + desk.height <= 640.0
  for label in ["Promise", "Decline", "Count first · $20"] {
    expect tab.bounding_box(label).height >= 44.0 and tab.bounding_box(label).width >= 140.0
  }

  expect not tab.overflows_horizontally(css("html"))
}
