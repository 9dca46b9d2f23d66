// A question that's open in one tab, while another plays on.
import json
import test_tabs { BrowserTab, css, open_tab, wait }
import ./helpers { numbers, open_game, store_save, stored_save }
import ./rules/game { Saved }
import ./rules/sample_games { game_on, game_with }

with test_tabs

fn shows_question(tab: BrowserTab) -> Bool { tab.count(css("dialog.confirm")) > 0 }

fn asking_to_drop_counted_hinges() -> (BrowserTab, BrowserTab) {
  (first, second) = (open_game(game_with(:builders_desk, day: 6)), open_tab("/"))
  for button in ["Count · $20", "Drop this line"] { first.click(button) }
  expect shows_question(first) and not first.has_text(css("dialog"), "$20")
  (first, second)
}

test "Stop selling closes when another tab trades on, and then gives the new terms" {
  (first, second) = asking_to_drop_counted_hinges()
  second.click("+1 week")
  expect not shows_question(first) and first.texts(css("#date, #cash")) == ["Jan 8", "$600"]
  expect first.is_visible(css(".bay-hinges")) and first.is_visible("A builder is on the phone.")
  first.click("Drop this line")
  expect first.has_text(css("dialog"), "You pay $20 for a last count.")
  expect first.has_text(css("dialog"), "This declines the builder's call.")
  first.click("Drop it")
  expect numbers(first, "#cash") == [595] and not first.is_visible(css(".bay-hinges"))
}

test "it closes when another tab starts a new game, which keeps its hinges" {
  (first, second) = asking_to_drop_counted_hinges()
  for button in ["New game", "Start over"] { second.click(button) }
  expect not shows_question(first)
  for tab in [first, second] {
    expect numbers(tab, "#cash, .bay .figure") == [2500, 12, 24, 24, 12]
  }
}

test "a line that's promised in one tab isn't dropped by a question that was open in another" {
  (first, second) = (open_game(game_with(:builders_desk, day: 7)), open_tab("/"))
  first.click("Drop this line")
  expect first.is_visible("Drop it")
  second.click("Promise")
  expect not first.is_visible("Drop it") and first.is_disabled("Drop this line")
  for tab in [first, second] { expect tab.texts(css(".promised")) == ["15 promised Jan 12"] }
}

// The buttons that ask a question, and the answers that go ahead.
const questions: List<(Text, Text)> = [("Drop this line", "Drop it"), ("New game", "Start over")]

// A shop with a builder on the phone and a purchase to undo, so that most things can be done.
fn two_tabs() -> (BrowserTab, BrowserTab) {
  var game = game_with(:builders_desk, day: 7)
  game.decide(:buy(:silence_alarm))
  (open_game(game), open_tab("/"))
}

test "whatever another tab changes, any question closes without a trace, and can be asked again" {
  set_time_limit(120s)
  (question, _) = each(questions)
  steps = each<List<Text>>(
    ["Count · $20"],
    ["Hunt lost boxes · $50"],
    ["Decline"],
    ["Undo Silence alarm for $400"],
    ["Undo Silence alarm for $400", "Buy Silence alarm for $400"],
    ["Drop this line", "Drop it"],
    ["New game", "Start over"],
  )
  (first, second) = two_tabs()
  first.click(question)
  expect shows_question(first)
  for button in steps { second.click(button) }
  expect not shows_question(first) and first.screen() == second.screen()
  first.click(question)
  expect shows_question(first)
}

test "so it does for a save that came while the tab was hidden, or one from other rules" {
  (question, _) = each(questions)
  tab = open_game(game_on(3))
  tab.click(question)
  tab.hide()
  saved = game_on(3).saved()
  text = json.encode(each(Saved { ..saved, day: 4 }, Saved { ..saved, rules: 1000 }))
  store_save(tab, text)
  tab.show()
  expect not shows_question(tab) and stored_save(tab) == text
}

test "a question stays open while another tab only looks around, and its answer is carried out" {
  (question, answer) = each(questions)
  (first, second) = two_tabs()
  first.click(question)
  for button in [css(".bay-hammers"), "Fast", "How to play"] { second.click(button) }
  second.reload()
  wait(5s)
  first.click(answer)
  expect numbers(second, "#cash") == if answer == "Drop it" { [215] } else { [2500] }
}
