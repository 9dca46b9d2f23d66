// Helpers for page tests, which pass a known game to the page through its storage.
import json
import test_tabs { BrowserTab, css, open_blank_tab, open_tab }
import ./rules/builders { Call, call_on, morning_in }
import ./rules/game { Game }

pub fn game_on(day: Int) -> Game {
  var game = Game(1)
  game.pass_days(day)
  game
}

const save_key = "twelve.game"

pub fn stored_save(tab: BrowserTab) -> Text? { tab.stored(:local, save_key) }

// An open page hears this as it would another tab's save.
pub fn store_save(tab: BrowserTab, text: Str) { tab.store(:local, save_key, text) }

pub fn open_save(text: Str) -> BrowserTab {
  tab = open_tab("/")
  store_save(tab, text)
  tab.reload()
  tab
}

pub fn open_game(game: Game) -> BrowserTab { open_save(json.encode(game.saved())) }

// A save as the first release wrote it, with no word of its rules.
pub fn unmarked_save(seed: Int, day: Int, moves: [Str]) -> Text {
  "\{\"seed\":{seed},\"day\":{day},\"moves\":[{moves.join(",")}]\}"
}

// Reads figures such as "−$1,200" and "+3".
pub fn numbers(tab: BrowserTab, selector: Str) -> List<Int> {
  tab.texts(css(selector)).map(
    text => text.replace("−", "-").replace("$", "").replace(",", "").to_int()
      else panic("not a number: {text}")
  )
}

// Reads each day's height from a chart's unbroken line.
pub fn heights(tab: BrowserTab, selector: Str) -> List<Int> {
  path = tab.attribute(css(selector), "d") else panic("no path")
  path.replace("M0 ", "").replace("V", "").split_text("h1").list().filter_map(part => part.to_int())
}

// The price of this year's unseen missed sales, worked out apart from the review.
pub fn missed_in(game: Game) -> Int {
  game.shop.on_sale.sum(
    product => product.price * game.shop.diary(product).closings.sum(it => it.trade.missed_unseen)
  )
}

// This shop bought the desk at once. On day 7, a builder calls for 15 hinges on day 11.
pub fn desk_on(day: Int) -> Game {
  var game = game_on(0)
  game.decide(:buy(:builders_desk))
  game.pass_days(day)
  game
}

// Finds a shop that gets such a call in this period, and promises it.
pub fn promising(period: Int, is_wanted: fn(Call) -> Bool) -> Game {
  for seed in 0..10_000 {
    var game = Game(seed)
    day = morning_in(seed, period)
    if not is_wanted(call_on(seed, day, game.shop.on_sale) else panic("it's his morning")) {
      continue
    }

    game.decide(:buy(:builders_desk))
    game.pass_days(day)
    game.decide(:promise)
    return game
  }

  panic("no builder made such a call")
}

// The first year of a shop that buys the desk at once, counts every four weeks, and promises every
// lot but the year's second.
pub fn year_with_builders() -> Game {
  var game = desk_on(0)
  for product in copy game.shop.on_sale { game.decide(:set_round(product, :four_weekly)) }
  for _ in 0..364 {
    if game.shop.calls.size != 2 { game.decide(:promise) }
    game.pass_days(1)
  }

  game
}

// Opens a game on a touch screen of 390 by 800.
pub fn open_on_phone(game: Game) -> BrowserTab {
  tab = open_blank_tab()
  tab.add_touch_screen()
  tab.resize(390, 800)
  store_save(tab, json.encode(game.saved()))
  tab.visit("/")
  tab
}

pub fn has_saved(tab: BrowserTab, game: Game) -> Bool {
  stored_save(tab) == json.encode(game.saved())
}
