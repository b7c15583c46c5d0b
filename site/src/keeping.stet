// Keeps the sheet in the browser, so that it's still there at the next visit.
import widgets/toasts
import ./engine { Engine }

const key = "sheet"

var has_warned = false

// A sheet that couldn't be opened may open next time, so only the person can give it up.
var may_overwrite = true

// Reading is a port of its own, so that a test can make it fail.
pub port Drawer {
  open() within forever -> found(List<u8>) | empty | stuck
}

pub data BrowserDrawer {}

pub BrowserDrawer is Drawer {
  fn open(self) -> Drawer.open {
    match await Storage.get_file(key) {
      :found(file) => :found(await Files.read_bytes(file) else return :stuck)
      :missing => :empty
      :failed(_) => :stuck
    }
  }
}

pub fn load() -> Engine {
  answer = await Drawer.open()
  if answer is :found(packed) and engine.resume(packed) is some(resumed) { return resumed }
  if answer is not :empty { ask_to_replace() }
  engine.start()
}

action ask_to_replace() {
  skip if running

  @may_overwrite = false
  @may_overwrite = await toasts.show_with_button(
    "Your last sheet couldn't be opened. Reload to try again. "
      + "New work isn't kept unless it replaces that sheet.",
    "Replace it",
    kind: :error,
    duration: 0s,
  )
}

pub action save(packed: List<u8>) {
  restart if running

  await until @may_overwrite
  is_kept = await Storage.set_file(key, Files.from_bytes(key, "application/octet-stream", packed))
  if not is_kept and not @has_warned {
    @has_warned = true
    toasts.show(
      "This browser won't keep your sheet. Save the picture before you go.",
      kind: :warning,
    )
  }
}
