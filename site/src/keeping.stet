// Keeps the sheet in the browser, so that it's still there at the next visit.
import uuid
import ./engine { Engine }

const key = "sheet"

// Why the person's work isn't being kept.
pub type Trouble = unopened | changed_elsewhere | refused
pub var trouble: Trouble? = none

// The person's own picture, once they've changed it.
var latest: List<u8>? = none

// What the browser holds. Each save gives its file a new name, so a large one needn't be read to be
// recognized. Earlier versions of the page named every file after the key.
type Kept = nothing | named(Text) | unnamed(contents: List<u8>)

// What this tab opened or last saved. It's none if that couldn't be opened.
var known: Kept? = none

// Reading is a port of its own, so that a test can make it fail.
pub port Drawer {
  open() within forever -> found(File) | empty | stuck
}

pub data BrowserDrawer {}

pub BrowserDrawer is Drawer {
  fn open(self) -> Drawer.open {
    match await Storage.get_file(key) {
      :found(file) => :found(file)
      :missing => :empty
      :failed(_) => :stuck
    }
  }
}

pub fn load() -> Engine {
  answer = await Drawer.open()
  if answer is :found(file)
      and await Files.read_bytes(file) is some(packed)
      and engine.resume(packed) is some(resumed) {
    @known = await recognize(answer)
    return resumed
  }

  if answer is :empty { @known = :nothing } else { @trouble = :unopened }
  engine.start()
}

fn recognize(answer: Drawer.open) -> Kept? {
  match answer {
    :found(file) if Files.name(file) == key => :unnamed(try await Files.read_bytes(file))
    :found(file) => :named(Files.name(file))
    :empty => :nothing
    else => none
  }
}

pub fn save(take packed: List<u8>) {
  @latest = packed
  keep(is_replacing: false)
}

pub fn replace_kept() { keep(is_replacing: true) }

// These take turns, or a tab would mistake its own last save for another tab's.
action keep(is_replacing: Bool) {
  queue if running

  claim before Storage.set_file(_, _) { is_replacing or last objection(_, _) returned none }

  found = await recognize(await Drawer.open())
  if is_replacing { @known = copy found }
  objected = if is_replacing { none } else { objection(@known, found) }
  @trouble = if objected is none { await write() } else { objected }
}

// A sheet that couldn't be opened may open next time, so only the person can give it up.
fn objection(ours: Kept?, found: Kept?) -> Trouble? {
  // Nothing is saved over but what this tab opened or last saved.
  claim (result is none) == (ours is not none and (found == ours or found is :nothing))

  if ours is none { return :unopened }
  if found is none { return :refused }
  if found is :nothing or found == ours { none } else { :changed_elsewhere }
}

fn write() -> Trouble? {
  claim if Storage.set_file returned false { result is :refused }

  name = "{uuid.v4(Random.bytes(16))}"
  file = Files.from_bytes(name, "application/octet-stream", @latest else return none)
  if not await Storage.set_file(key, file) { return :refused }
  @known = :named(name)
  none
}
