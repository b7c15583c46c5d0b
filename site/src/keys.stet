// Keyboard shortcuts.
import widgets/shortcuts { Command, Listener }
import ./demonstration

type Action = undo | redo

const commands: List<Command<Action>> = [
  Command { id: :undo, label: "Undo", keys: "mod+z" },
  Command { id: :redo, label: "Redo", keys: "mod+shift+z" },
]

var listener = Listener()

pub fn press(event: KeyEvent) {
  match (@listener.press(event, commands) else return) {
    :undo => demonstration.interrupt_with(:undo)
    :redo => demonstration.interrupt_with(:redo)
  }
}
