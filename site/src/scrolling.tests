// Scrolling only moves the page, and a slider still follows a finger that's meant for it.
import test_tabs { BrowserTab, css, wait }
import ./helpers { game_on, has_saved, numbers, open_on_phone }

with test_tabs

const slider = "Reorder level"

// Puts a finger on the target's middle, and slides it this far without lifting it.
fn slide(tab: BrowserTab, target: Str, right: F64, down: F64) {
  box = tab.bounding_box(target)
  (x, y) = (box.width / 2.0, box.height / 2.0)
  tab.finger_down(target, x, y)
  tab.finger_move(target, x + right, y + down)
}

fn page_top(tab: BrowserTab) -> F64 { tab.bounding_box(css("#top")).y }

test "a swipe that begins on the slider scrolls the page, and keeps the level and Undo" {
  var game = game_on(0)
  tab = open_on_phone(game)
  tab.tap("Buy Delivery scanner for $2,400")
  game.decide(:buy(:dock_scanner))
  tab.hover(slider)
  top = page_top(tab)
  slide(tab, slider, 0.0, 250.0)
  tab.finger_up()
  expect page_top(tab) > top + 200.0
  expect tab.value(slider) == "8" and has_saved(tab, game) and numbers(tab, "#cash") == [100]
  tab.tap("Undo Delivery scanner for $2,400")
  expect numbers(tab, "#cash") == [2500]
}

test "a finger sets the level by a tap or a drag, and a reload keeps it" {
  tab = open_on_phone(game_on(0))
  tab.tap(slider)
  expect tab.value(slider) == "12"
  tab.reload()
  expect tab.value(slider) == "12"
  slide(tab, slider, tab.bounding_box(slider).width / 2.0, 0.0)
  expect numbers(tab, "#clipboard label b") == [24]
  tab.finger_up()
  tab.reload()
  expect tab.value(slider) == "24"
}
