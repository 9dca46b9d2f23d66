import test_tabs { css, open_tab, wait }

with test_tabs

test "the computer draws the stock that it has on record" {
  tab = open_tab("/")
  expect tab.texts(css(".bay .figure")) == ["12", "24", "24", "12"]
  expect tab.count(css(".bay-hinges .unit")) == 12
  expect tab.count(css(".bay-long_screws .unit")) == 24
}

test "days pass at the chosen speed, and only while the shop is trading" {
  tab = open_tab("/")
  wait(5s)
  tab.click("Trade")
  wait(2900ms)
  expect tab.texts(css("#date")) == ["Jan 11"]
  tab.click("Slow")
  wait(1500ms)
  tab.click("Pause")
  wait(5s)
  expect tab.texts(css("#date")) == ["Jan 13"]
  tab.click("+1 week")
  expect tab.texts(css("#date")) == ["Jan 20"]
}
