// The keyboard's shortcuts on the shop floor.
import page
import widgets/shortcuts { Command }
import ./clock
import ./play

pub type Shortcut = trade_or_pause | skip_week | count

pub const commands: List<Command<Shortcut>> = [
  Command { id: Shortcut.trade_or_pause, label: "Trade or pause", keys: "p" },
  Command { id: Shortcut.skip_week, label: "Go on a week", keys: "w" },
  Command { id: Shortcut.count, label: "Count the line on the clipboard", keys: "c" },
]

var listener = shortcuts.Listener()

pub fn press(key: KeyEvent) {
  // A list counts as a text field, since a letter picks the choice that begins with it. It mustn't
  // get one of these letters, even as a capital.
  is_in_list = page.exists("select:focus")
  is_listed = commands.any(command => command.keys == key.key.lower_ascii())
  if is_in_list and is_listed and not (key.ctrl or key.meta or key.alt) { key.prevent_default() }

  heard = KeyEvent { ..key, in_text_field: key.in_text_field and not is_in_list }
  if @listener.press(heard, commands) is some(shortcut) { run(shortcut) }
}

fn run(shortcut: Shortcut) {
  match shortcut {
    :trade_or_pause => clock.trade_or_pause()
    :skip_week => play.trade_for(7)
    :count => if play.picked_line is some(line) { play.decide(:count(line.product)) }
  }
}
