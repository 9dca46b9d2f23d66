// A saved game comes back as it was left, or the page says that it may not have.
import json
import test_tabs { BrowserTab, css, open_tab, wait }
import ./helpers { numbers, open_game, open_save, store_save, stored_save, unmarked_save }
import ./rules/pinned { first_release_save }
import ./rules/sample_games { game_on }

with test_tabs

const unread = "Your saved game couldn't be read, so this will be a new one."

test "a reload brings back the same game, paused" {
  tab = open_tab("/")
  tab.click("Take the keys")
  tab.click("+1 week")
  before = tab.screen()
  tab.click("Trade")
  tab.reload()
  wait(2s)
  expect tab.screen() == before
}

test "a damaged save starts a new game" {
  tab = open_save(each("nonsense", `{"seed":1,"day":99999999,"moves":[]}`))
  tab.click("Take the keys")
  expect tab.texts(css("#date, #cash")) == ["Jan 1", "$2,500"]
}

test "an old save loads with a notice, even if its figures are the same, and can be given up" {
  tab = open_save(unmarked_save(5, 100, [
    `{"day":0,"decision":{"set_round":["hinges","four_weekly"]}}`,
    `{"day":0,"decision":{"open_line":"padlocks"}}`,
    `{"day":30,"decision":{"hunt":"hinges"}}`,
  ]))
  expect tab.texts(css("#cash")) == ["$3,305"]
  expect tab.texts(css("dialog h2")) == ["The rules have changed"]
  expect tab.has_text(css("dialog"), "figures may differ")
  tab.click("Start a new game")
  expect tab.texts(css("#date, #cash")) == ["Jan 1", "$2,500"] and tab.is_visible("Year 1 of 5")
  tab.reload()
  expect tab.texts(css("#date, #cash")) == ["Jan 1", "$2,500"] and tab.count(css("dialog")) == 0
}

test "the first release's save asks at each load until it's carried on, and loses no decision" {
  tab = open_save(first_release_save())
  expect shows_notice(tab) and not tab.has_text(css("dialog"), "could no longer be made")
  tab.reload()
  tab.click("Carry on")
  expect numbers(tab, "#cash, .bay .figure") == [6904, 11, 8, 2, 11]
  tab.reload()
  expect numbers(tab, "#cash, .bay .figure") == [6904, 11, 8, 2, 11] and not shows_notice(tab)
}

test "a line that an old save can no longer afford is lost, and so is its level" {
  tab = open_save(unmarked_save(45, 55, [
    `{"day":0,"decision":{"buy":"silence_alarm"}}`,
    `{"day":0,"decision":{"open_line":"padlocks"}}`,
    `{"day":48,"decision":{"open_line":"white_paint"}}`,
    `{"day":48,"decision":{"set_level":["white_paint",12]}}`,
  ]))
  expect tab.texts(css("dialog .alert")) == ["2 decisions could no longer be made."]
  tab.click("Carry on")
  expect numbers(tab, "#cash") == [2165]
  expect (tab.count(css(".bay-padlocks")), tab.count(css(".bay-white_paint"))) == (1, 0)
}

// The same game, as it's saved before there were marks, or by the rules with this one.
fn save_by(rules: Int?, day: Int, moves: [Str] = []) -> Text {
  text = unmarked_save(1, day, moves)
  mark = rules else return text
  text.replace(`"seed"`, "\"rules\":{mark},\"seed\"")
}

fn shows_notice(tab: BrowserTab) -> Bool { tab.is_visible("The rules have changed") }

test "a save from any other rules waits, untouched, for one choice in one tab" {
  set_time_limit(120s)
  (rules, day) = each<(Int?, Int)>((none, 40), (-1, 364), (1000, 40))
  text = save_by(rules, day)

  // The first tab is trading when the save arrives, and the second is opened on it.
  first = open_game(game_on(0))
  first.click("Trade")
  store_save(first, text)
  second = open_tab("/")
  for tab in [first, second] {
    date = tab.texts(css("#date"))
    for key in ["p", "w", "c", "escape", "escape"] { tab.press(key) }
    wait(1s)
    expect shows_notice(tab) and tab.texts(css("#date")) == date
    expect stored_save(tab) == text
  }

  second.reload()
  expect shows_notice(second)
  choice = each("Carry on", "Start a new game")
  each(first, second).click(choice)
  wait(1s)
  chosen = stored_save(first) else panic("the choice is saved")
  expect (chosen == json.encode(game_on(day).saved())) == (choice == "Carry on")
  for tab in [first, second] {
    expect not shows_notice(tab) and not tab.is_visible("Pause")
    tab.reload()
    expect not shows_notice(tab) and stored_save(tab) == chosen
  }
}

test "a level that was being typed when such a save arrived doesn't overwrite it" {
  tab = open_game(game_on(30))
  tab.click("Stock book")
  tab.type("Level for Hammers", "2")
  store_save(tab, save_by(none, 30))
  tab.press("tab")
  expect shows_notice(tab) and stored_save(tab) == save_by(none, 30)
}

test "the notice says how many decisions could no longer be made, if any" {
  (made, refused) = (`{"day":3,"decision":{"hunt":"hinges"}}`, `{"day":3,"decision":"extend"}`)
  (lost, words) = each<(Int, List<Text>)>(
    (0, []),
    (1, ["1 decision could no longer be made."]),
    (3, ["3 decisions could no longer be made."]),
  )
  tab = open_save(save_by(none, 9, List.filled(lost, refused) + [made]))
  expect shows_notice(tab) and tab.texts(css("dialog .alert")) == words
}

test "the notice can be answered when nothing can be saved" {
  tab = open_save(save_by(none, 40))
  tab.set_storage_full(true)
  tab.click("Carry on")
  tab.click("+1 week")
  expect tab.texts(css("#date")) == ["Feb 17"]
}

test "whatever is stored, the game comes back as it was or the page says that it may not have" {
  (text, words) = each<(Text, List<Text>)>(
    (json.encode(game_on(40).saved()), []),
    (save_by(none, 40), ["The rules have changed"]),
    (save_by(1000, 40, [`{"day":3,"decision":"a_later_invention"}`]), [unread]),
    ("nonsense", [unread]),
  )
  tab = open_save(text)
  expect tab.texts(css("dialog h2, .welcome .alert")) == words
  expect stored_save(tab) == text
  if words.is_empty() { expect tab.texts(css("#date")) == ["Feb 10"] }
}

test "a first visit says nothing of a save" {
  tab = open_tab("/")
  expect tab.is_visible("Take the keys") and not tab.is_visible(unread)
}

// This is how the release before builders wrote that game, and it showed these figures.
test "a save from before the desk loads as it was left, with no notice" {
  tab = open_save(first_release_save().replace(`{"seed"`, `{"rules":3,"seed"`))
  expect numbers(tab, "#cash, .bay .figure") == [6904, 11, 8, 2, 11]
  expect tab.count(css("dialog, #builders")) == 0
}

// This is how the release in which trading on declined a call wrote that game, and it showed these
// figures.
test "a save with calls left unanswered loads as it was left, and they stay declined" {
  set_time_limit(120s)
  tab = open_save(
    `{"rules":3,"seed":1,"day":59,"moves":[{"day":0,"decision":{"buy":"builders_desk"}}]}`
  )
  expect tab.texts(css("#date")) == ["Mar 1"] and tab.count(css("dialog, .call")) == 0
  expect numbers(tab, "#cash, .bay .figure") == [1201, 12, 8, 16, 9]
  while tab.is_visible("+1 week") {
    if tab.is_visible("Promise") { tab.click("Promise") } else { tab.press("w") }
  }

  cells = tab.texts(css(".year-calls tbody tr:has(td + td) > :nth-child(-n + 3)"))
  expect cells[..6] == ["Jan 8", "15 × Hinges", "Declined", "Feb 8", "16 × Screws #8", "Declined"]
  expect cells.count(cell => cell == "Declined") == 2
}

test "behind the notice nothing can be undone, until the game is carried on" {
  tab = open_save(save_by(none, 0, [`{"day":0,"decision":{"buy":"silence_alarm"}}`]))
  expect shows_notice(tab) and tab.count(css(".undo")) == 0
  tab.click("Carry on")
  tab.click("Undo Silence alarm for $400")
  expect numbers(tab, "#cash") == [2500]
}
