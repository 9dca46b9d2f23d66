// What the page does with a save that it can't promise to bring back as it was.
import test_tabs { css }
import ./helpers { open_save, unmarked_save }

with test_tabs

test "an old save loads with a notice, even if its figures are the same, and can be given up" {
  tab = open_save(unmarked_save(5, 100, [
    `{"day":0,"decision":{"set_round":["hinges","four_weekly"]}}`,
    `{"day":0,"decision":{"open_line":"padlocks"}}`,
    `{"day":30,"decision":{"hunt":"hinges"}}`,
  ]))
  expect tab.texts(css("#cash")) == ["$3,305"]
  expect tab.texts(css("dialog h2")) == ["The rules have changed"]
  expect tab.has_text(css("dialog"), "figures may differ")
  tab.click("Start a new game")
  expect tab.texts(css("#date, #cash")) == ["Jan 1", "$2,500"] and tab.is_visible("Year 1 of 5")
  tab.reload()
  expect tab.texts(css("#date, #cash")) == ["Jan 1", "$2,500"] and tab.count(css("dialog")) == 0
}
