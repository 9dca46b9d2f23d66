// Scrolling only moves the page, and a slider still follows a finger that's meant for it.
import test_tabs { BrowserTab, css, wait }
import ./helpers { has_saved, numbers, open_game, open_on_phone }
import ./rules/sample_games { game_on, game_with }

with test_tabs

const slider = "Reorder level"

// Puts a finger on the target's middle, and slides it this far without lifting it.
fn slide(tab: BrowserTab, target: Str, right: F64, down: F64) {
  box = tab.bounding_box(target)
  (x, y) = (box.width / 2.0, box.height / 2.0)
  tab.finger_down(target, x, y)
  tab.finger_move(target, x + right, y + down)
}

fn page_top(tab: BrowserTab) -> F64 { tab.bounding_box(css("#top")).y }

test "a swipe that begins on the slider scrolls the page, and keeps the level and Undo" {
  var game = game_on(0)
  tab = open_on_phone(game)
  tab.tap("Buy Delivery scanner for $2,400")
  game.decide(:buy(:dock_scanner))
  tab.hover(slider)
  top = page_top(tab)
  slide(tab, slider, 0.0, 250.0)
  tab.finger_up()
  expect page_top(tab) > top + 200.0
  expect tab.value(slider) == "8" and has_saved(tab, game) and numbers(tab, "#cash") == [100]
  tab.tap("Undo Delivery scanner for $2,400")
  expect numbers(tab, "#cash") == [2500]
}

test "a finger sets the level by a tap or a drag, and a reload keeps it" {
  tab = open_on_phone(game_on(0))
  tab.tap(slider)
  expect tab.value(slider) == "12"
  tab.reload()
  expect tab.value(slider) == "12"
  slide(tab, slider, tab.bounding_box(slider).width / 2.0, 0.0)
  expect numbers(tab, "#clipboard label b") == [24]
  tab.finger_up()
  tab.reload()
  expect tab.value(slider) == "24"
}

test "after a swipe or an interrupted touch, the keys, the mouse and a finger still set the level" {
  tab = open_on_phone(game_on(0))
  tab.hover(slider)
  is_swipe = each(true, false)
  slide(tab, slider, 0.0, if is_swipe { -90.0 } else { 0.0 })
  if is_swipe { tab.finger_up() } else { tab.cancel_touch() }
  expect tab.value(slider) == "8" and has_saved(tab, game_on(0))
  tab.press_in(slider, "right")
  expect numbers(tab, "#clipboard label b") == [9]
  tab.tap(slider)
  expect numbers(tab, "#clipboard label b") == [12]
  tab.point_at(slider, 1.0, 8.0)
  tab.pointer_down()
  expect numbers(tab, "#clipboard label b") == [0]
  tab.point_at(slider, tab.bounding_box(slider).width, 8.0)
  tab.pointer_up()
  expect numbers(tab, "#clipboard label b") == [24]
}

test "the replay plays on through a swipe, and stops where a finger taps or drags its slider" {
  (tab, day) = (open_on_phone(game_on(364)), "Day of the replay")
  slide(tab, day, 0.0, -90.0)
  tab.finger_up()
  wait(1s)
  expect tab.is_visible("Pause the replay") and tab.has_text(css("#replay-date"), "Jan")
  tab.tap(day)
  wait(1s)
  expect tab.texts(css("#replay-date")) == ["Jul 2"] and tab.is_visible("Play the replay")
  slide(tab, day, 100.0, 0.0)
  expect tab.texts(css("#replay-date")) == ["Dec 30"]
}

const controls = "button, input, select"

// Turns the wheel until this one of the controls is near the window's middle, and gives its own
// middle as a point of the page.
fn bring_into_sight(tab: BrowserTab, index: Int) -> (F64, F64) {
  box = tab.bounding_boxes(css(controls))[index]
  tab.point_at(css("body"), 2.0, 400.0 - page_top(tab))
  tab.scroll_by(css("body"), 0.0, box.y - 400.0)
  moved = tab.bounding_boxes(css(controls))[index]
  (moved.x + moved.width / 2.0, moved.y + moved.height / 2.0 - page_top(tab))
}

test "a swipe changes nothing that's shown or saved, whichever control it begins on" {
  set_time_limit(120s)
  (game, button) = each(
    (game_with(:builders_desk), "Shelves"),
    (game_with(:builders_desk, day: 7), "Stock book"),
    (game_on(364), "Pause the replay"),
  )
  tab = open_on_phone(game)
  tab.tap(button)
  before = tab.screen()
  for index in 0..tab.bounding_boxes(css(controls)).size {
    (x, y) = bring_into_sight(tab, index)
    top = page_top(tab)

    // It goes whichever way the page can, and a thumb seldom goes straight.
    down = if top < -100.0 { min(90.0, 799.0 - (y + top)) } else { -min(90.0, y - 1.0) }
    tab.finger_down(css("body"), x, y)
    tab.finger_move(css("body"), x + down / 4.0, y + down)
    tab.finger_up()
    expect page_top(tab) != top
    expect tab.screen() == before and has_saved(tab, game)
  }
}

test "nor does the wheel, over a setting that has the focus" {
  tab = open_game(game_on(0))
  tab.resize(390, 800)
  tab.click("Stock book")
  before = tab.screen()
  for setting in [
    slider,
    "Counting round",
    "Count every line",
    "Level for Hinges",
    "Round for Hinges",
  ] {
    tab.focus(setting)
    for turn in [100.0, -40.0, -40.0] { tab.scroll_by(setting, 0.0, turn) }
    tab.press("tab")
    expect tab.screen() == before and has_saved(tab, game_on(0))
  }
}
