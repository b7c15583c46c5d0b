// The controls for how long paint stays wet.
import icons { Icon }
import ../demonstration
import ../drying { Pace }
import ../screen
import ../session

pub view DryingPanel() {
  <section class="panel drying" aria-labelledby="drying-title">
    <h3 id="drying-title">"Paint stays wet for"</h3>
    <div class="segmented" role="group" aria-labelledby="drying-title">
      for pace in Pace.all {
        <button aria-pressed={drying.pace == pace} on.click={drying.pick_pace(pace)}>
          {pace.label}
        </button>
      }
    </div>
    <button
      disabled={session.report.ledger.wet == 0}
      on.click={demonstration.interrupt_with(:dry_all)}
    >
      <Icon name={icons.wind}/>
      "Dry it now"
    </button>
    <label>
      <input
        type="checkbox"
        role="switch"
        checked={screen.look.fades_dry_paint}
        on.change={screen.fade_dry_paint(checked)}
      />
      "Show what's wet"
    </label>
  </section>
}
