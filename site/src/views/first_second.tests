import test_tabs { BrowserTab, becomes_true, css, open_tab, wait }
import ../helpers { numbers, open_game, open_on_phone, stored_save }
import ../rules/sample_games { game_on, game_with }
import ./builders_desk { card, first_card, news }

with test_tabs

test "a call that's already waiting when the page loads can be answered at once" {
  tab = open_game(game_with(:builders_desk, day: 6))
  tab.click("+1 week")
  expect tab.count(css(".call button:disabled")) == 3
  tab.reload()
  expect card(tab) == first_card and tab.count(css(".call button:disabled")) == 0
}

type Pointer = finger | mouse

// This doesn't wait for the target to be enabled, as `tap` and `click` do.
fn press_down(tab: BrowserTab, pointer: Pointer, target: Str) {
  (box, card) = (tab.bounding_box(target), tab.bounding_box(css(".call")))
  (x, y) = (box.x - card.x + box.width / 2.0, box.y - card.y + box.height / 2.0)
  match pointer {
    :finger => tab.finger_down(css(".call"), x, y)
    :mouse => {
      tab.point_at(css(".call"), x, y)
      tab.pointer_down()
    }
  }
}

fn let_go(tab: BrowserTab, pointer: Pointer) {
  match pointer {
    :finger => tab.finger_up()
    :mouse => tab.pointer_up()
  }
}

const answers: List<Text> = ["Promise", "Decline", "Count first · $20"]

test "presses in a call's first second do nothing, and a later one answers him" {
  set_time_limit(120s)
  pointer = each(Pointer.all)
  tab = open_on_phone(game_on(0))
  tab.click("Buy Builders' desk for $2,000")
  tab.click(each("Trade", "+1 week"))
  expect becomes_true(3s, () => tab.is_visible("Promise"))
  for i, pause in [100ms, 400ms, 400ms] {
    wait(pause)
    press_down(tab, pointer, answers[i])
    let_go(tab, pointer)
    expect card(tab) == first_card and numbers(tab, "#cash, #wages") == [620, 0]
  }

  wait(600ms)
  press_down(tab, pointer, "Promise")
  let_go(tab, pointer)
  expect news(tab) == "You've promised 15 × Hinges for Jan 12, at $315."
}

test "at every call, a press counts just if it began after the first second, whenever it ends" {
  set_time_limit(120s)
  pointer = each(Pointer.all)
  (begins, lasts) = each((0ms, 50ms), (0ms, 1500ms), (950ms, 100ms), (1050ms, 0ms))
  is_early = begins < 1s
  (tab, other) = (open_on_phone(game_with(:builders_desk)), open_tab("/"))
  for i, caller in [tab, other, tab] {
    while not tab.is_visible("Promise") { caller.press("w") }
    saved = stored_save(tab)
    button = css(".call button:nth-child({i + 1})")
    wait(begins)
    expect tab.count(css(".call button:disabled")) == if is_early { 3 } else { 0 }
    press_down(tab, pointer, button)
    wait(lasts)
    let_go(tab, pointer)
    wait(1s)
    expect (stored_save(tab) == saved) == is_early

    // The keyboard works too, whatever came of that press.
    if tab.is_visible("Decline") { tab.press_in("Decline", "enter") }
    expect card(tab) == []
  }
}
