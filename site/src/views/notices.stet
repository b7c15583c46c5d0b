// Says so whenever work isn't being kept. A notice can't be dismissed, and goes with its cause.
import ../demonstration
import ../keeping { Trouble }
import ../session

pub view Notices() {
  <div class="notices" aria-live="polite">
    if session.report.is_own_waiting {
      <div class="alert warning">
        <p>"The sheet on show isn't being kept."</p>
        <button class="small" on.click={demonstration.interrupt_with(:back_to_own)}>
          "Back to my sheet"
        </button>
        <button class="small" on.click={demonstration.interrupt_with(:keep_shown)}>
          "Keep this one"
        </button>
      </div>
    }
    if keeping.trouble is some(trouble) {
      <div class="alert danger">
        <p>{explanation(trouble)}</p>
        if trouble != :refused {
          <button class="small" on.click={keeping.replace_kept()}>"Replace it"</button>
        }
      </div>
    }
  </div>
}

fn explanation(trouble: Trouble) -> Text {
  match trouble {
    :unopened => "Your last sheet couldn't be opened. Reload to try again. "
      + "New work isn't kept unless it replaces that sheet."
    :changed_elsewhere =>
      "Another tab has changed the sheet, so work here isn't kept unless it replaces that one."
    :refused => "This browser won't keep your sheet. Save the picture before you go."
  }
}
