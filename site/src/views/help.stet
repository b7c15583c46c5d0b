// Explains the page.
import widgets/dialog
import widgets/shortcuts
import ../keys

pub view Help(on.close) {
  <dialog.Dialog class="help" aria-labelledby="help-title" on.close={on.close()}>
    // With the focus on Close, a small screen would open with the words scrolled out of sight.
    <h2 id="help-title" tabindex="-1" autofocus>"How it works"</h2>
    <p>
      "A roller lifts about half of the wet paint that it crosses, and gives a little back each "
      "time it comes round. On a straight run the copies fall one circumference apart, and on a "
      "curve they stretch on the outside. Dry paint stays put, and rolling never makes or loses a "
      "unit."
    </p>
    <p>
      "Pull a roller by its handle. "
      <b>"Straight"</b>
      " holds it to a ruler, and "
      <b>"Ring"</b>
      " takes it round the middle of the sheet in a whole number of turns. To roll right to "
      "the paper's edge, take the handle out onto the mat, and the roller catches up."
    </p>
    <p>
      "Masking tape keeps paint off the paper, and no roller lifts paint from it or from under it. "
      "Drag a rectangle with "
      <b>"Tape"</b>
      " to cover it, or with "
      <b>"Peel"</b>
      " to uncover it. Its edges snap to 5 mm. "
      <b>"Tape the margin"</b>
      " covers the outer 20 mm, "
      <b>"Mask the paint"</b>
      " covers what you've painted, and "
      <b>"Peel it all"</b>
      " takes everything off. Paint on peeled tape goes to the rag, and a saved picture has no tape."
    </p>
    <p>
      <b>"Fold left to right"</b>
      " and "
      <b>"Fold top to bottom"</b>
      " press the two halves of the sheet together, and open it again. Where they meet, they share "
      "their wet paint evenly, so a mark gets a mirror image and both are half as thick. Dry paint "
      "stays put. Tape takes a share as bare paper would, and gives nothing back."
    </p>
    <p>
      "On the sheet, the arrow keys move the tool, in fine steps if you hold Shift. Space puts it "
      "down or lifts it."
    </p>
    <shortcuts.Sheet commands={keys.commands}/>
    <button class="primary" on.click={on.close()}>"Close"</button>
  </dialog.Dialog>
}
