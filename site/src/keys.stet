// The keyboard's shortcuts.
import widgets/shortcuts { Command }
import ./job
import ./laying
import ./pressing
import ./rules/stretches { Direction }
import ./selection

pub type Action = undo | redo | go(Direction) | pick_wood | remove

pub const anywhere: List<Command<Action>> = [
  Command { id: Action.undo, label: "Undo", keys: "mod+z" },
  Command { id: Action.redo, label: "Redo", keys: "mod+shift+z" },
]

// These only work on the drawing, so that the arrows still scroll the page elsewhere.
pub const on_drawing: List<Command<Action>> = [
  Command { id: Action.go(:left), label: "Select to the left", keys: "left" },
  Command { id: Action.go(:right), label: "Select to the right", keys: "right" },
  Command { id: Action.go(:up), label: "Select in the row above", keys: "up" },
  Command { id: Action.go(:down), label: "Select in the row below", keys: "down" },
  Command { id: Action.pick_wood, label: "Go from the drawing to the pile", keys: "enter" },
  Command { id: Action.remove, label: "Remove the selected piece", keys: "delete" },
]

pub const all = on_drawing + anywhere

var listener = shortcuts.Listener()

pub fn press(key: KeyEvent, commands: [Command<Action>]) {
  wanted = @listener.press(key, commands) else return

  // The frame round the drawing would otherwise pan at the same arrow.
  key.stop_propagation()

  match wanted {
    :undo => job.undo()
    :redo => job.redo()
    :go(direction) => go(direction)
    :pick_wood => Window.focus("picker")
    :remove => {
      if pressing.is_still_there(:selected) { laying.remove_selected() }
      focus_selection()
    }
  }
}

fn go(direction: Direction) {
  current = selection.stretch else return
  next = stretches.next_to(job.plan, current.span, direction) else current
  selection.select(next.span)
  focus_selection()
}

fn focus_selection() {
  span = selection.stretch?.span else return
  Window.focus("stretch-{span.row}-{span.from}")
}
