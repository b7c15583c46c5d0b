// A line under the sheet that says what to do next, or why nothing is printing.
import ../choices
import ../demonstration
import ../rules/run { Setup }
import ../session

pub view Hint() {
  <p class="hint">
    <span role="status">{@advice}</span>
    if session.report.rolling is some(rolling) {
      <output aria-live="off">
        "{(F64(rolling.steps) / F64(rolling.setup.roller.circumference)).to_fixed(1)} turns"
      </output>
    }
  </p>
}

live advice: Text = match choices.held {
  _ if demonstration.playing is not none => "Watch the roller, or press on the sheet to take over."
  :roller(setup) => advice_on_rolling(setup)
  :tape(:tape) => "Drag from corner to corner to cover part of the paper with tape."
  :tape(:peel) if session.report.has_tape => "Drag from corner to corner to peel the tape there."
  :tape(:peel) => "There's no tape to peel yet. Lay some first."
  _ if session.report.ledger.wet > 0 => "Now pick a roller, and pull it through the wet paint."
  :brush(_) => "Drag on the sheet to paint a small goose, or anything else."
  :block(_) => "Press on the sheet to stamp a wet mark."
}

fn advice_on_rolling(setup: Setup) -> Text {
  (roller, ledger) = (setup.roller, session.report.ledger)
  if session.report.drum(roller).units > 0 {
    "The {roller.label} is carrying paint. Drag it {where_to(setup)} to print a copy every {roller.circumference / 2} mm."
  } else if ledger.wet > 0 and session.report.has_tape {
    "Drag the {roller.label} through a wet mark. It lifts nothing from tape, or from under it."
  } else if ledger.wet > 0 {
    "Put the {roller.label} down beside a wet mark, and drag it through."
  } else if ledger.dry > 0 {
    "The paint has dried, so there's nothing to pick up. Make a fresh mark."
  } else {
    "There's nothing to pick up yet. Paint or stamp a mark first."
  }
}

fn where_to(setup: Setup) -> Str {
  match setup.guide {
    :freehand => "anywhere"
    :straight => "in a line"
    :ring => "round the ring"
  }
}
