// The game in progress. It's private to this file, so the shop's screen can only draw the books.
import storage
import ./builders_words { announce_visit }
import ./clock
import ./rules/books { books_of }
import ./rules/decisions { Decision, is_allowed, price_of }
import ./rules/game { Game, Saved, present_rules, restore }
import ./rules/products { Product }
import ./rules/review { review_of }

live slot = storage.slot(
  "twelve.game",
  Saved { seed: 0, day: 0, moves: [] },
  on.outside_change: follow_other_tab(),
)

var game = if @slot.found is some(saved) { restore(saved) } else { new_game() }

pub var has_started = @slot.found is not none
var picked = Product.hinges

pub live is_save_unreadable = @slot.is_unreadable

// A save from other rules is shown but not played on, until `carry_on` or `start_over` replaces it.
pub live have_rules_changed = @slot.found is some(saved) and saved.rules != present_rules
pub live lost_decisions = @slot.value.moves.size - @game.saved().moves.size

// A builder who is waiting for an answer holds the day, and so does the notice of other rules.
pub live can_trade = not @have_rules_changed and @books.waiting_call() is none

// What Undo would take back, if it's on offer.
pub live refund = if @have_rules_changed { none } else { @game.refund() }

pub live books = books_of(@game.shop)
pub live review = review_of(@game)
pub live picked_line = @books.line(@picked) else @books.lines.first()

fn new_game() -> Game { Game(Random.below(1_000_000)) }

fn save() { @slot.set(@game.saved()) }

// Whichever tab moved last has the game, and this one stops its clock.
fn follow_other_tab() {
  clock.stop_this_tab()
  saved = @slot.found else return
  @game.catch_up(saved)
  @has_started = true
}

pub fn start() {
  @has_started = true
  save()
}

pub fn carry_on() { save() }

pub fn start_over() {
  @game = new_game()
  clock.stop_this_tab()
  @picked = :hinges
  save()
}

pub fn trade_for(days: Int) {
  if not @can_trade { return }
  was_promised = @books.last_call?.status == :promised
  is_interrupted = @game.trade_for(days)
  if is_interrupted or @game.shop.is_year_over() { clock.stop_this_tab() }
  save()
  if was_promised and @books.last_call is some(call) and call.status != :promised {
    announce_visit(call)
  }
}

// Waits for the save to change, without saying what's in it.
pub fn wait_for_new_save() {
  current = copy @slot.found
  await until @slot.found != current
}

pub fn pick(product: Product) { @picked = product }

pub fn can(decision: Decision) -> Bool { is_allowed(@game.shop, decision) }

pub fn price(decision: Decision) -> Int { price_of(@game.shop, decision) }

pub fn decide(decision: Decision) {
  if @have_rules_changed { return }
  @game.decide(decision)

  // This leaves time to notice a slip. The catalog has already stopped the clock for a new line.
  if decision is :buy(_) | :extend { clock.stop_this_tab() }
  save()
}

// Puts the line on the clipboard too, since that's where the count's slip appears.
pub fn pick_and_count(product: Product) {
  pick(product)
  decide(:count(product))
}

pub fn undo() {
  if @refund is none { return }
  @game.undo()
  save()
}
