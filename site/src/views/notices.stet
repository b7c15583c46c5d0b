// Says so whenever work isn't being kept. A notice can't be dismissed, and goes with its cause.
import ../demonstration
import ../session

pub view Notices() {
  <div class="notices" aria-live="polite">
    if session.report.is_own_waiting {
      <div class="alert warning">
        <p>"The sheet on show isn't being kept."</p>
        <button class="small" on.click={demonstration.interrupt_with(:back_to_own)}>
          "Back to my sheet"
        </button>
        <button class="small" on.click={demonstration.interrupt_with(:keep_shown)}>
          "Keep this one"
        </button>
      </div>
    }
  </div>
}
