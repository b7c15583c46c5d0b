// Explains the page.
import widgets/dialog
import widgets/shortcuts
import ../keys

pub view Help(on.close) {
  <dialog.Dialog class="help" aria-labelledby="help-title" on.close={on.close()}>
    <h2 id="help-title">"How it works"</h2>
    <p>
      "A roller lifts about half of the wet paint that it crosses, and gives a little back each "
      "time it comes round. On a straight run the copies fall one circumference apart, and on a "
      "curve they stretch on the outside. Dry paint stays put, and rolling never makes or loses a "
      "unit."
    </p>
    <p>
      "Pull a roller by its handle. "
      <b>"Straight"</b>
      " holds it to a ruler, and "
      <b>"Ring"</b>
      " takes it round the middle of the sheet in a whole number of turns."
    </p>
    <p>
      "On the sheet, the arrow keys move the tool, in fine steps if you hold Shift. Space puts it "
      "down or lifts it."
    </p>
    <shortcuts.Sheet commands={keys.commands}/>
    <button class="primary" on.click={on.close()}>"Close"</button>
  </dialog.Dialog>
}
