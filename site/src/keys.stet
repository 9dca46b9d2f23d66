// The keyboard's shortcuts on the shop floor.
import widgets/shortcuts { Command }
import ./play

pub type Shortcut = trade_or_pause | skip_week | count

pub const commands: List<Command<Shortcut>> = [
  Command { id: Shortcut.trade_or_pause, label: "Trade or pause", keys: "p" },
  Command { id: Shortcut.skip_week, label: "Go on a week", keys: "w" },
  Command { id: Shortcut.count, label: "Count the line on the clipboard", keys: "c" },
]

pub fn run(shortcut: Shortcut) {
  match shortcut {
    :trade_or_pause => play.set_running(not play.is_running)
    :skip_week => play.pass_days(7)
    :count => if play.picked_line is some(line) { play.decide(:count(line.product)) }
  }
}
