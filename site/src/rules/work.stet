// A piece of work is one stroke, stamp, run or fold, or one laying or peeling of tape. This decides
// when it becomes a step to undo, and when it gives the page something to save.
import ./press { Press }

// How far it has got. `before` is the press as the work found it.
pub type Work =
  // It has changed nothing that counts, so it isn't a step yet.
  | unchanged(before: Press)
  // It has only put paint on tape. That's a step, but paint on tape isn't saved.
  | only_on_tape(before: Press)
  // It has changed the picture, so it's a step and is to be saved, whatever else it does.
  | changed_picture
  // It's part of an example, so it's never either.
  | in_example

// `step` is what Undo has to bring back, if the work has only now become a step.
pub data Progress { step: Press?, has_changed_picture: Bool }

// Gives none unless the work has got further since the last call.
pub fn Work.advance(edit self, press: Press) -> Progress? {
  (next, progress) = match self {
    :unchanged(before) if not press.has_same_picture(before) =>
      (Work.changed_picture, Progress { step: before, has_changed_picture: true })
    :unchanged(before) if press.ledger().on_tape != before.ledger().on_tape =>
      (Work.only_on_tape(before), Progress { step: before, has_changed_picture: false })
    :only_on_tape(before) if not press.has_same_picture(before) =>
      (Work.changed_picture, Progress { step: none, has_changed_picture: true })
    else => return none
  }

  self = next
  progress
}
