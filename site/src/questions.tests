// A question that's open in one tab, while another plays on.
import test_tabs { BrowserTab, css, open_tab }
import ./helpers { desk_on, numbers, open_game }

with test_tabs

fn is_asking(tab: BrowserTab) -> Bool { tab.count(css("dialog.confirm")) > 0 }

fn asking_to_drop_counted_hinges() -> (BrowserTab, BrowserTab) {
  (first, second) = (open_game(desk_on(6)), open_tab("/"))
  for button in ["Count · $20", "Drop this line"] { first.click(button) }
  expect is_asking(first) and not first.has_text(css("dialog"), "$20")
  (first, second)
}

test "Stop selling closes when another tab trades on, and then gives the new terms" {
  (first, second) = asking_to_drop_counted_hinges()
  second.click("+1 week")
  expect not is_asking(first) and first.texts(css("#date, #cash")) == ["Jan 8", "$600"]
  expect first.is_visible(css(".bay-hinges")) and first.is_visible("A builder is on the phone.")
  first.click("Drop this line")
  expect first.has_text(css("dialog"), "You pay $20 for a last count.")
  expect first.has_text(css("dialog"), "This declines the builder's call.")
  first.click("Drop it")
  expect numbers(first, "#cash") == [595] and not first.is_visible(css(".bay-hinges"))
}

test "it closes when another tab starts a new game, which keeps its hinges" {
  (first, second) = asking_to_drop_counted_hinges()
  for button in ["New game", "Start over"] { second.click(button) }
  expect not is_asking(first)
  for tab in [first, second] {
    expect numbers(tab, "#cash, .bay .figure") == [2500, 12, 24, 24, 12]
  }
}
