// The controls for folding the sheet.
import icons { Icon }
import ../demonstration
import ../rules/fold { Fold }
import ../session

pub view FoldPanel() {
  <section class="panel folding" aria-labelledby="fold-title">
    <h3 id="fold-title">"Mirror the wet paint"</h3>
    <div class="folds">
      for way in Fold.all {
        <button
          class="small"
          disabled={session.report.ledger.wet == 0}
          on.click={demonstration.interrupt_with(:fold(way))}
        >
          <Icon
            name={if way == :left_to_right { icons.fold_horizontal } else { icons.fold_vertical }}
          />
          {way.label}
        </button>
      }
    </div>
  </section>
}
