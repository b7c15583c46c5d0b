// Keyboard shortcuts.
import widgets/shortcuts { Command, Listener }
import ./choices
import ./demonstration
import ./hand
import ./rules/fold { Fold }
import ./rules/roller { Roller }
import ./rules/tape { TapeTool }

pub type Action = brush | roller(Roller) | tape(TapeTool) | fold(Fold) | wipe | dry | undo | redo

pub const commands: List<Command<Action>> = [
  Command { id: :brush, label: "Brush", keys: "b" },
  Command { id: :roller(:thimble), label: "Thimble", keys: "1" },
  Command { id: :roller(:spool), label: "Spool", keys: "2" },
  Command { id: :roller(:bottle), label: "Bottle", keys: "3" },
  Command { id: :roller(:barrel), label: "Barrel", keys: "4" },
  Command { id: :tape(:tape), label: "Tape", keys: "t" },
  Command { id: :tape(:peel), label: "Peel", keys: "p" },
  Command { id: :fold(:left_to_right), label: "Fold left to right", keys: "f" },
  Command { id: :fold(:top_to_bottom), label: "Fold top to bottom", keys: "shift+f" },
  Command { id: :wipe, label: "Wipe the roller", keys: "w" },
  Command { id: :dry, label: "Dry the sheet", keys: "d" },
  Command { id: :undo, label: "Undo", keys: "mod+z" },
  Command { id: :redo, label: "Redo", keys: "mod+shift+z" },
]

var listener = Listener()

pub fn press(event: KeyEvent) {
  chosen = @listener.press(event, commands) else return
  demonstration.stop()
  hand.break_off()
  match chosen {
    :brush => choices.pick_shape(none)
    :roller(roller) => choices.pick_roller(roller)
    :tape(tool) => choices.pick_tape(tool)
    :fold(way) => if not event.repeat { demonstration.interrupt_with(:fold(way)) }
    :wipe => demonstration.interrupt_with(:wipe(choices.setup.roller))
    :dry => demonstration.interrupt_with(:dry_all)
    :undo => demonstration.interrupt_with(:undo)
    :redo => demonstration.interrupt_with(:redo)
  }
}
