// The game in progress. It's private to this file, so the shop's screen can only draw the books.
import storage
import tab
import widgets/dialog
import widgets/toasts
import ./builders_words { news_of }
import ./rules/advice { needs_first_count }
import ./rules/books { books_of }
import ./rules/decisions { Decision, is_allowed, price_of }
import ./rules/game { Game, Saved, present_rules, restore }
import ./rules/products { Product }
import ./rules/review { review_of }

pub table Speed | label: Str | day_length: Duration {
  slow          | "Slow"     | 700ms
  steady        | "Steady"   | 280ms
  fast          | "Fast"     | 70ms
}

live slot = storage.slot(
  "twelve.game",
  Saved { seed: 0, day: 0, moves: [] },
  on.outside_change: follow_other_tab(),
)

// Starting or stopping the clock doesn't change the save, so other tabs hear of it through this.
live clock_presses = storage.slot("twelve.clock", 0, on.outside_change: give_up_clock())

var game = if @slot.found is some(saved) { restore(saved) } else { new_game() }

pub var has_started = @slot.found is not none
pub var is_running = false
pub var speed = Speed.steady
var picked = Product.hinges

pub live is_save_unreadable = @slot.is_unreadable

// A save from other rules is shown but not played on, until `carry_on` or `start_over` replaces it.
pub live have_rules_changed = @slot.found is some(saved) and saved.rules != present_rules
pub live lost_decisions = @slot.value.moves.size - @game.saved().moves.size

// A builder who is waiting for an answer holds the day, and so does the notice of other rules.
pub live can_trade = not @have_rules_changed and @books.waiting_call() is none

// What Undo would take back, if it's on offer.
pub live refund = if @have_rules_changed { none } else { @game.refund() }

pub live books = books_of(@game.shop)
pub live review = review_of(@game)
pub live picked_line = @books.line(@picked) else @books.lines.first()

task keep_time {
  run while @is_running
  restart on @speed

  loop {
    await sleep(@speed.day_length)
    was_warned = needs_first_count(@books)
    pass_days(1)
    if needs_first_count(@books) and not was_warned {
      toasts.show("Marge has stopped the clock for a word.")
      @is_running = false
    }
  }
}

// This isn't a press of the clock, so it leaves a tab that's keeping time alone.
task stop_when_hidden {
  run while not tab.visible

  give_up_clock()
}

fn new_game() -> Game { Game(Random.below(1_000_000)) }

fn save() { @slot.set(@game.saved()) }

fn give_up_clock() { @is_running = false }

// Whichever tab moved last has the game, and this one stops its clock.
fn follow_other_tab() {
  give_up_clock()
  saved = @slot.found else return
  @game.catch_up(saved)
  @has_started = true
}

pub fn start() {
  @has_started = true
  save()
}

pub fn carry_on() { save() }

pub fn start_over() {
  @game = new_game()
  @is_running = false
  @picked = :hinges
  save()
}

pub fn pass_days(days: Int) {
  if not @can_trade { return }
  was_promised = @books.last_call?.status == :promised
  is_interrupted = @game.trade_for(days)
  if is_interrupted or @game.shop.is_year_over() { @is_running = false }
  save()

  // The desk has this news too, but it may be out of sight, or gone with the year.
  if was_promised and @books.last_call is some(call) and call.status != :promised {
    kind: toasts.Kind = if call.status == :kept { :success } else { :warning }
    toasts.show(news_of(call, call.due), kind: kind)
  }
}

pub fn set_running(is_on: Bool) {
  if not @can_trade { return }
  @is_running = is_on
  @clock_presses.change(count => count += 1)
}

// Stops the clock and asks a question about the game as it stands. If another tab changes that, the
// terms may no longer hold, so the question closes as if it had been declined.
pub fn confirm(
  title: Str,
  detail: Str,
  accept: Str,
  decline: Str? = none,
  is_destructive: Bool = false,
) -> Bool {
  set_running(false)
  asked_about = copy @slot.found
  await race(
    () => await dialog.confirm(
      title,
      detail: detail,
      accept: accept,
      decline: decline,
      is_destructive: is_destructive,
    ),
    () => {
      await until @slot.found != asked_about
      false
    },
  )
}

pub fn set_speed(chosen: Speed) { @speed = chosen }

pub fn pick(product: Product) { @picked = product }

pub fn can(decision: Decision) -> Bool { is_allowed(@game.shop, decision) }

pub fn price(decision: Decision) -> Int { price_of(@game.shop, decision) }

pub fn decide(decision: Decision) {
  if @have_rules_changed { return }
  @game.decide(decision)

  // This leaves time to notice a slip. The catalog has already stopped the clock for a new line.
  if decision is :buy(_) | :extend { @is_running = false }
  save()
}

// Puts the line on the clipboard too, since that's where the count's slip appears.
pub fn pick_and_count(product: Product) {
  pick(product)
  decide(:count(product))
}

pub fn undo() {
  if @refund is none { return }
  @game.undo()
  save()
}
