import test_tabs { BrowserTab, css, wait }
import ../helpers { numbers, open_game }
import ../rules/sample_games { game_on, year_with_builders }

with test_tabs

fn row(tab: BrowserTab, index: Int) -> List<Text> {
  tab.texts(css(".year-calls tbody tr:has(td + td) > *"))[6 * index..6 * index + 6]
}

test "the review lists each call with its answer, and what a promise met and came to" {
  tab = open_game(year_with_builders())
  expect tab.count(css(".year-calls tbody tr:has(td + td)")) == 13
  expect tab.count(css(".year-calls tbody button")) == 12
  expect row(tab, 0) == ["Jan 8", "15 × Hinges", "Promised for Jan 12", "26", "2", "$315 forfeited"]
  expect row(tab, 1) == ["Feb 8", "16 × Screws #8", "Declined", "", "", ""]
  expect row(tab, 4)
    == ["May 8", "22 × Screws #10", "Promised for May 11", "14", "23", "$297 gained"]
}

test "picking a promise stops the replay at its line and day, in sight" {
  tab = open_game(year_with_builders())
  tab.resize(each(360, 1280), 740)
  for (promise, day, line, product) in [
    ("Promised for May 11", "May 11", "Screws #10", "long_screws"),
    ("Promised for Jan 12", "Jan 12", "Hinges", "hinges"),
  ] {
    tab.click(promise)
    wait(1s)
    expect tab.texts(css("#replay-date, .story h3"))
      == [day, "{line}, all year", "The difference on {day}"]
    (bar, bay) =
      (tab.bounding_box(css(".transport")), tab.bounding_box(css(".real .bay-{product}")))
    expect bar.y + bar.height <= bay.y and bay.y + bay.height <= 740.0
  }

  expect numbers(tab, ".bay-hinges .missed b") == [315]
    and tab.count(css(".bay-hinges .is-there")) == 1
  expect not tab.overflows_horizontally(css("html"))
}

test "a later year lists only its own calls, and replays its own days" {
  var game = year_with_builders()
  game.decide(:next_year)
  _ = game.trade_for(28)
  game.decide(:promise)
  game.pass_days(364)
  tab = open_game(game)
  expect tab.count(css(".year-calls tbody tr:has(td + td)")) == 13
  day = tab.texts(css(".year-calls tbody button")).join("").replace("Promised for ", "")
  tab.click(css(".year-calls tbody button"))
  expect tab.texts(css("#replay-date")) == [day] and tab.count(css(".story .reconciliation")) == 1
}

test "a desk with no calls says so, and a shop with no desk hears nothing of builders" {
  var game = game_on(360)
  has_desk = each(true, false)
  if has_desk { game.decide(:buy(:builders_desk)) }
  game.pass_days(4)
  tab = open_game(game)
  expect tab.has_text(css("main"), "No builder called this year.") == has_desk
  expect tab.has_text(css("main"), "builder") == has_desk
}
