// What can be done to the sheet as a whole.
import browser
import icons { Icon }
import widgets/menus
import widgets/toasts
import ../demonstration
import ../examples { Example }
import ../session
import ./help { Help }

pub view Toolbar() {
  var shows_help = false
  live is_blank = session.report.is_blank

  <div class="toolbar">
    <button
      class="ghost icon"
      aria-label="How it works"
      data-tip="How it works"
      on.click={@shows_help = true}
    >
      <Icon name={icons.circle_question_mark}/>
    </button>
    if @shows_help { <Help on.close={@shows_help = false}/> }
    <menus.Menu>
      view label() {
        <Icon name={icons.play}/> <span class="words">"Show me"</span>
      }
      for example in Example.all {
        <menus.MenuItem on.click={demonstration.start(example)}>{example.label}</menus.MenuItem>
      }
    </menus.Menu>
    <button
      class="ghost icon"
      aria-label="Undo"
      data-tip="Undo"
      disabled={not session.report.can_undo}
      on.click={demonstration.interrupt_with(:undo)}
    >
      <Icon name={icons.undo_2}/>
    </button>
    <button
      class="ghost icon"
      aria-label="Redo"
      data-tip="Redo"
      disabled={not session.report.can_redo}
      on.click={demonstration.interrupt_with(:redo)}
    >
      <Icon name={icons.redo_2}/>
    </button>
    <button disabled={@is_blank} on.click={demonstration.interrupt_with(:new_sheet)}>
      <Icon name={icons.file}/>
      <span class="words">"New sheet"</span>
    </button>
    <button class="primary" disabled={@is_blank} on.click={download()}>
      <Icon name={icons.download}/>
      <span class="words">"Save picture"</span>
    </button>
  </div>
}

action download() {
  skip if running

  // The picture is of the print itself, so faded paint is brought back first.
  session.fade_dry_paint(false)
  await until session.is_drawn
  if await document.element("canvas#sheet").blob("image/png") is some(picture) {
    Files.download(File([picture], "wet-paint-roller.png", type: "image/png"))
  } else {
    toasts.show("This browser couldn't make the picture.", kind: :error)
  }
}
