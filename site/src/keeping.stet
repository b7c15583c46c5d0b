// Keeps the sheet in the browser, so that it's still there at the next visit.
import ./engine { Engine }

const key = "sheet"

// Why the person's work isn't being kept.
pub type Trouble = unopened | refused
pub var trouble: Trouble? = none

// The person's own picture, once they've changed it.
var latest: List<u8>? = none

// Reading is a port of its own, so that a test can make it fail.
pub port Drawer {
  open() within forever -> found(List<u8>) | empty | stuck
}

pub data BrowserDrawer {}

pub BrowserDrawer is Drawer {
  fn open(self) -> Drawer.open {
    match await Storage.get_file(key) {
      :found(file) => :found(await Files.read_bytes(file) else return :stuck)
      :missing => :empty
      :failed(_) => :stuck
    }
  }
}

pub fn load() -> Engine {
  answer = await Drawer.open()
  if answer is :found(packed) and engine.resume(packed) is some(resumed) { return resumed }
  if answer is not :empty { @trouble = :unopened }
  engine.start()
}

pub fn save(take packed: List<u8>) {
  @latest = packed
  write()
}

pub fn replace_kept() {
  @trouble = none
  write()
}

action write() {
  restart if running

  // A sheet that couldn't be opened may open next time, so only the person can give it up.
  if @trouble is :unopened { return }
  file = Files.from_bytes(key, "application/octet-stream", @latest else return)
  @trouble = if await Storage.set_file(key, file) { none } else { :refused }
}
