// What the page may know of the game in progress, and do to it. `game` is private to this file and
// saves.stet, which loads it, so the shop's screen can only draw the books.
import ./builders_words { announce_visit }
import ./clock
import ./rules/books { books_of }
import ./rules/decisions { Decision, is_allowed, price_of }
import ./rules/game { Game }
import ./rules/products { Product }
import ./rules/review { review_of }

part saves

var picked = Product.hinges

// A builder who is waiting for an answer holds the day, and so does the notice of other rules.
pub live can_trade = not @have_rules_changed and @books.waiting_call() is none

// What Undo would take back, if it's on offer.
pub live refund = if @have_rules_changed { none } else { @game.refund() }

pub live books = books_of(@game.shop)
pub live review = review_of(@game)
pub live picked_line = @books.line(@picked) else @books.lines.first()

fn new_game() -> Game { Game(Random.below(1_000_000)) }

pub fn start_over() {
  @game = new_game()
  clock.stop_this_tab()
  @picked = :hinges
  save()
}

// Passes these days, or as many as come before a call, a forfeit or the year's end.
pub fn trade_for(days: Int) {
  if not @can_trade { return }
  was_promised = @books.last_call?.status == :promised
  is_interrupted = @game.trade_for(days)
  if is_interrupted or @game.shop.is_year_over() { clock.stop_this_tab() }
  save()
  if was_promised and @books.last_call is some(call) and call.status != :promised {
    announce_visit(call)
  }
}

pub fn pick(product: Product) { @picked = product }

pub fn can(decision: Decision) -> Bool { is_allowed(@game.shop, decision) }

pub fn price(decision: Decision) -> Int { price_of(@game.shop, decision) }

pub fn decide(decision: Decision) {
  if @have_rules_changed { return }
  @game.decide(decision)

  // This leaves time to notice a slip. The catalog has already stopped the clock for a new line.
  if decision is :buy(_) | :extend { clock.stop_this_tab() }
  save()
}

// Puts the line on the clipboard too, since that's where the count's slip appears.
pub fn pick_and_count(product: Product) {
  pick(product)
  decide(:count(product))
}

pub fn undo() {
  if @refund is none { return }
  @game.undo()
  save()
}
