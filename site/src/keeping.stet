// Keeps the sheet in the browser, so that it's still there at the next visit.
import widgets/toasts

const key = "sheet"

var has_warned = false

// Reading is a port of its own, so that a test can make it fail.
pub port Drawer {
  open() within forever -> found(List<u8>) | empty | stuck
}

pub data BrowserDrawer {}

pub BrowserDrawer is Drawer {
  fn open(self) -> Drawer.open {
    match await Storage.get_file(key) {
      :found(file) => :found(await Files.read_bytes(file) else return :stuck)
      :missing => :empty
      :failed(_) => :stuck
    }
  }
}

// This is empty if nothing was kept.
pub fn load() -> List<u8> {
  :found(packed) = await Drawer.open() else return []
  packed
}

pub action save(packed: List<u8>) {
  overlap if running

  is_kept = await Storage.set_file(key, Files.from_bytes(key, "application/octet-stream", packed))
  if not is_kept and not @has_warned {
    @has_warned = true
    toasts.show(
      "This browser won't keep your sheet. Save the picture before you go.",
      kind: :warning,
    )
  }
}
