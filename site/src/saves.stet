// Keeps the game in the browser, and follows what other tabs save. This is a part of `play`, and
// not a module of its own, since whoever can read a save can play it again and see the real
// shelves.
part of play

import storage
import ./rules/game { Saved, present_rules, restore }

live slot = storage.slot(
  "twelve.game",
  Saved { seed: 0, day: 0, moves: [] },
  on.outside_change: follow_other_tab(),
)

var game = if @slot.found is some(saved) { restore(saved) } else { new_game() }

pub var has_started = @slot.found is not none

pub live is_save_unreadable = @slot.is_unreadable

// A save from other rules is shown but not played on, until `carry_on` or `start_over` replaces it.
pub live have_rules_changed = @slot.found is some(saved) and saved.rules != present_rules
pub live lost_decisions = @slot.value.moves.size - @game.saved().moves.size

fn save() { @slot.set(@game.saved()) }

// Whichever tab moved last has the game, and this one stops its clock.
fn follow_other_tab() {
  clock.stop_this_tab()
  saved = @slot.found else return
  @game.catch_up(saved)
  @has_started = true
}

pub fn start() {
  @has_started = true
  save()
}

pub fn carry_on() { save() }

// Waits for the save to change, without saying what's in it.
pub fn wait_for_new_save() {
  current = copy @slot.found
  await until @slot.found != current
}
