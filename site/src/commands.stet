// The keyboard's shortcuts. The arrow keys are left to the sliders, the tabs and the pattern's
// zoom.
import widgets/shortcuts { Command }
import ./bench
import ./press

pub type Action = next_opening | previous_opening | next_book | previous_book | print | help

pub const all: List<Command<Action>> = [
  Command { id: Action.next_opening, label: "Next opening", keys: "." },
  Command { id: Action.previous_opening, label: "Previous opening", keys: "," },
  Command { id: Action.next_book, label: "Next book", keys: "j" },
  Command { id: Action.previous_book, label: "Previous book", keys: "k" },
  Command { id: Action.print, label: "Print this cradle", keys: "p" },
  Command { id: Action.help, label: "Show this help", keys: "?" },
]

pub var shows_help = false
var listener = shortcuts.Listener()

pub fn set_help(is_shown: Bool) { @shows_help = is_shown }

pub fn hear(key: KeyEvent) {
  chosen = @listener.press(key, all) else return
  match chosen {
    :next_opening => bench.step(1)
    :previous_opening => bench.step(-1)
    :next_book => bench.step_book(1)
    :previous_book => bench.step_book(-1)
    :print => press.set_previewing(true)
    :help => set_help(true)
  }
}
