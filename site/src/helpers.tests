// Helpers for page tests, which pass a known game to the page through its storage.
import json
import test_tabs { BrowserTab, css, open_blank_tab, open_tab }
import ./rules/game { Game }

const save_key = "twelve.game"

pub fn stored_save(tab: BrowserTab) -> Text? { tab.stored(:local, save_key) }

// An open page hears this as it would another tab's save.
pub fn store_save(tab: BrowserTab, text: Str) { tab.store(:local, save_key, text) }

pub fn open_save(text: Str) -> BrowserTab {
  tab = open_tab("/")
  store_save(tab, text)
  tab.reload()
  tab
}

pub fn open_game(game: Game) -> BrowserTab { open_save(json.encode(game.saved())) }

// A save as the first release wrote it, with no word of its rules.
pub fn unmarked_save(seed: Int, day: Int, moves: [Str]) -> Text {
  "\{\"seed\":{seed},\"day\":{day},\"moves\":[{moves.join(",")}]\}"
}

// Reads figures such as "−$1,200" and "+3".
pub fn numbers(tab: BrowserTab, selector: Str) -> List<Int> {
  tab.texts(css(selector)).map(
    text => text.replace("−", "-").replace("$", "").replace(",", "").to_int()
      else panic("not a number: {text}")
  )
}

// Reads each day's height from a chart's unbroken line.
pub fn heights(tab: BrowserTab, selector: Str) -> List<Int> {
  path = tab.attribute(css(selector), "d") else panic("no path")
  path.replace("M0 ", "").replace("V", "").split_text("h1").list().filter_map(part => part.to_int())
}

// The price of this year's unseen missed sales, worked out apart from the review.
pub fn missed_in(game: Game) -> Int {
  game.shop.on_sale.sum(
    product => product.price * game.shop.diary(product).closings.sum(it => it.trade.missed_unseen)
  )
}

// Opens a game on a touch screen of 390 by 800.
pub fn open_on_phone(game: Game) -> BrowserTab {
  tab = open_blank_tab()
  tab.add_touch_screen()
  tab.resize(390, 800)
  store_save(tab, json.encode(game.saved()))
  tab.visit("/")
  tab
}

pub fn has_saved(tab: BrowserTab, game: Game) -> Bool {
  stored_save(tab) == json.encode(game.saved())
}
