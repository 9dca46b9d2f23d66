// The clock, which passes the days while the shop is trading. At most one tab keeps time.
//
// A feature that needs the shop to hold still calls `pause`.
import storage
import tab
import widgets/toasts
import ./play
import ./rules/advice { needs_first_count }

pub table Speed | label: Str | day_length: Duration {
  slow          | "Slow"     | 700ms
  steady        | "Steady"   | 280ms
  fast          | "Fast"     | 70ms
}

pub var is_running = false
pub var speed = Speed.steady

// Starting or pausing doesn't change the save, so other tabs hear of it through this.
live presses = storage.slot("twelve.clock", 0, on.outside_change: stop_this_tab())

task keep_time {
  run while @is_running
  restart on @speed

  loop {
    await sleep(@speed.day_length)
    was_warned = needs_first_count(play.books)
    play.trade_for(1)
    if needs_first_count(play.books) and not was_warned {
      toasts.show("Marge has stopped the clock for a word.")
      stop_this_tab()
    }
  }
}

task stop_when_hidden {
  run while not tab.visible

  stop_this_tab()
}

pub fn set_speed(chosen: Speed) { @speed = chosen }

pub fn trade_or_pause() { set_for_all_tabs(not @is_running) }

// After this, no tab is keeping time.
pub fn pause() { set_for_all_tabs(false) }

// The other tabs stop either way. While the day is held, no clock is running and none may start.
fn set_for_all_tabs(runs_here: Bool) {
  if not play.can_trade { return }
  @is_running = runs_here
  @presses.change(count => count += 1)
}

// This tells no other tab, so it's only for this file and `play`. Use it where the others have to
// be left running, or are about to hear of a new save, which stops them anyway.
pub fn stop_this_tab() { @is_running = false }
