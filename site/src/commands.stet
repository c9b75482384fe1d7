// What the tool buttons and the keyboard shortcuts do.
import widgets/shortcuts
import ./coach
import ./game
import ./keys { focus_cursor }
import ./pen
import ./sheet { Panel }

pub type Command =
  | hint
  | hint_here
  | undo
  | redo
  | start_over
  | pencil
  | strike
  | help
  | go_to(panel: Panel)

pub const all: List<shortcuts.Command<Command>> = [
  shortcuts.Command { id: :go_to(:map(:before)), label: "Go to the Before map", keys: "b" },
  shortcuts.Command { id: :go_to(:street), label: "Go to the street", keys: "s" },
  shortcuts.Command { id: :go_to(:map(:after)), label: "Go to the After map", keys: "a" },
  shortcuts.Command { id: :hint, label: "Hint", keys: "h" },
  shortcuts.Command { id: :hint_here, label: "Hint here", keys: "shift+h" },
  shortcuts.Command { id: :pencil, label: "Pencil in what fits", keys: "p" },
  shortcuts.Command { id: :strike, label: "Turn Strike on or off", keys: "x" },
  shortcuts.Command { id: :undo, label: "Undo", keys: "mod+z" },
  shortcuts.Command { id: :redo, label: "Redo", keys: "mod+shift+z" },
  shortcuts.Command { id: :help, label: "How to play", keys: "?" },
]

pub var shows_help = false
var listener = shortcuts.Listener()

pub fn close_help() { @shows_help = false }

// Returns false if the key is no command's shortcut.
pub fn press(event: KeyEvent) -> Bool {
  command = @listener.press(event, all) else return false
  if command is :hint | :hint_here { press_for_hint(command, event.repeat) } else { run(command) }
  true
}

fn press_for_hint(command: Command, is_repeat: Bool) {
  // A held key would run through one hint after another, and give the answer away.
  if is_repeat { return }
  run(command)

  // The focus follows a hint's cursor only after a key, since a button that's pressed has to keep
  // it.
  if not game.is_solved { focus_cursor() }
}

pub fn run(command: Command) {
  pen.interrupt()
  match command {
    :hint => coach.go_on()
    :hint_here => coach.ask_here()
    :help => @shows_help = true
    :undo => game.undo()
    :redo => game.redo()
    :start_over => game.start_over()
    :pencil => game.toggle_pencil()
    :strike => game.toggle_strike()
    :go_to(panel) => {
      game.select(panel, game.cursor)
      focus_cursor()
    }
  }
}
