// What can be done to the sheet as a whole.
import icons { Icon }
import widgets/menus
import ../demonstration
import ../download
import ../examples { Example }
import ../session
import ./help { Help }

pub view Toolbar() {
  var shows_help = false
  live is_blank = session.report.is_blank

  <div class="toolbar">
    <button
      class="ghost icon"
      aria-label="How it works"
      data-tip="How it works"
      on.click={@shows_help = true}
    >
      <Icon name={icons.circle_question_mark}/>
    </button>
    if @shows_help { <Help on.close={@shows_help = false}/> }
    <menus.Menu>
      view label() {
        <Icon name={icons.play}/> <span class="words">"Show me"</span>
      }
      for example in Example.all {
        <menus.MenuItem on.click={demonstration.start(example)}>{example.label}</menus.MenuItem>
      }
    </menus.Menu>
    <button
      class="ghost icon"
      aria-label="Undo"
      data-tip="Undo"
      disabled={not session.report.can_undo}
      on.click={demonstration.interrupt_with(:undo)}
    >
      <Icon name={icons.undo_2}/>
    </button>
    <button
      class="ghost icon"
      aria-label="Redo"
      data-tip="Redo"
      disabled={not session.report.can_redo}
      on.click={demonstration.interrupt_with(:redo)}
    >
      <Icon name={icons.redo_2}/>
    </button>
    <button disabled={@is_blank} on.click={demonstration.interrupt_with(:new_sheet)}>
      <Icon name={icons.file}/>
      <span class="words">"New sheet"</span>
    </button>
    <button class="primary" disabled={@is_blank} on.click={download.save_picture()}>
      <Icon name={icons.download}/>
      <span class="words">"Save picture"</span>
    </button>
  </div>
}
