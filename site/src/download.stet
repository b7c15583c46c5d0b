// Gives the person their picture as a file.
import browser
import widgets/toasts
import ./engine { Engine }
import ./picture/tiles { Patch }
import ./rules/sheet
import ./screen

// The person has asked for the picture, and the session hasn't yet come round with the engine.
pub var is_wanted = false

pub fn save_picture() {
  if give.running { return }

  // The picture is of the print itself, so faded paint is brought back to match it.
  screen.fade_dry_paint(false)
  @is_wanted = true
}

// The paper is drawn afresh from its paint, whatever has become of the canvases.
pub fn give_if_wanted(running: Engine) {
  if replace(edit @is_wanted, false) { give(engine.whole_sheet(running)) }
}

action give(patches: List<Patch>) {
  skip if running

  if await png_of(patches) is some(picture) {
    Files.download(File([picture], "wet-paint-roller.png", type: "image/png"))
  } else {
    toasts.show("This browser couldn't make the picture.", kind: :error)
  }
}

// The browser may have emptied the canvases that are on show. So this has one of its own, which
// `will_read_frequently` keeps off the GPU.
fn png_of(patches: [Patch]) -> Blob? {
  canvas = OffscreenCanvas(sheet.width, sheet.height)
  pen = try canvas.get_context("2d", will_read_frequently: true)
  for patch in patches { pen.put_image_data(screen.image_of(patch), patch.x, patch.y) }

  // The paper is opaque, so its first pixel is clear only if this canvas has been lost too.
  if pen.get_image_data(0, 0, 1, 1).data.list()[3] == 0 { return none }
  await canvas.convert_to_blob(type: "image/png") catch _ { none }
}
