// Says so whenever work isn't being kept. A notice can't be dismissed, and goes with its cause.
import ../session

pub view Notices() {
  <div class="notices" aria-live="polite">
    if session.report.is_own_waiting {
      <div class="alert">
        <p>"The sheet on show isn't being kept."</p>
      </div>
    }
  </div>
}
