import random
import test_tabs { BrowserTab, css, wait }
import ./helpers {
  come_back, dab, drag_through, example_note, is_inked, ledger, next_frame, notices, one_dab,
  open_blank_sheet, open_page, play_to_end, point_at, stored_sheet, touch_at, undo_opening_example,
}
import ./rules/color { Pigment }
import ./rules/keepsake
import ./rules/press { Ledger, Press }
import ./rules/sheet { Place }

with test_tabs

// Which of three dabs a new tab shows.
fn dabs_in_new_tab() -> List<Int> {
  tab = open_page()
  wait(500ms)
  found = [100, 200, 300].filter(x => is_inked(tab, F64(x), 300.0))
  expect ledger(tab).dry == found.size * one_dab
  tab.close()
  found
}

test "the sheet is there after a reload, dry, and no example plays over it" {
  set_time_limit(120s)
  tab = open_blank_sheet()
  dab(tab, 100.0, 300.0)
  tab.click("Straight")
  drag_through(tab, [(50.0, 300.0), (400.0, 300.0)])
  on_sheet = ledger(tab).wet
  come_back(tab)
  expect is_inked(tab, 100.0, 300.0) and is_inked(tab, 250.0, 300.0)
  expect ledger(tab) == Ledger { dry: on_sheet, supplied: on_sheet }
}

test "what was undone stays undone, and watching an example doesn't replace the kept sheet" {
  set_time_limit(120s)
  tab = open_blank_sheet()
  dab(tab, 100.0, 300.0)
  dab(tab, 200.0, 300.0)
  tab.click("Undo")
  next_frame()
  tab.click("Show me")
  tab.click("A wreath")
  wait(1s)
  tab.click("Teal")
  come_back(tab)
  expect is_inked(tab, 100.0, 300.0) and not is_inked(tab, 200.0, 300.0)
}

test "an example that's redone, or whose roller is wiped, doesn't replace the kept sheet" {
  set_time_limit(120s)
  keys: List<Text> = each(["ctrl+z", "ctrl+shift+z"], ["w"])
  tab = open_blank_sheet()
  dab(tab, 30.0, 30.0)
  tab.set_reduced_motion(true)
  tab.click("Show me")
  tab.click("A wreath")
  next_frame()
  expect not is_inked(tab, 30.0, 30.0) and not tab.is_disabled("Wipe")
  for chord in keys { tab.press(chord) }
  come_back(tab)
  expect is_inked(tab, 30.0, 30.0)
}

test "painting on an example, or a new sheet over it, doesn't replace the kept sheet" {
  set_time_limit(120s)
  tab = open_blank_sheet()
  dab(tab, 30.0, 30.0)
  play_to_end(tab, "A wreath")
  always(
    () => notices(tab) == [example_note],
    () => {
      tab.click("Brush")
      for count in 0..25 { dab(tab, 100.0 + 40.0 * F64(count), 770.0) }
      tab.click("New sheet")
      dab(tab, 200.0, 200.0)
    },
  )

  come_back(tab)
  expect is_inked(tab, 30.0, 30.0) and ledger(tab) == Ledger { dry: one_dab, supplied: one_dab }
  expect notices(tab) == []
}

test "with no paint of one's own there's no note, and a dab makes an example one's own" {
  set_time_limit(120s)
  tab = open_blank_sheet()
  play_to_end(tab, "A wreath")
  expect notices(tab) == []
  tab.click("Brush")
  dab(tab, 30.0, 30.0)
  expect notices(tab) == []
  come_back(tab)
  expect is_inked(tab, 30.0, 30.0) and is_inked(tab, 600.0, 608.0)
}

test "a stroke that an example interrupts is kept, with the rest of the sheet" {
  set_time_limit(120s)
  tab = open_blank_sheet()
  dab(tab, 100.0, 300.0)
  touch_at(tab, 200.0, 300.0)
  tab.click("Show me")
  tab.click("A wreath")
  come_back(tab)
  expect is_inked(tab, 100.0, 300.0) and is_inked(tab, 200.0, 300.0)
}

test "a stroke is kept even if the key that put the brush down never lifts it" {
  tab = open_blank_sheet()
  dab(tab, 30.0, 30.0)
  tab.focus(css("#mat"))
  for name in ["space", "right", "right"] { tab.press(name) }
  wait(1s)
  come_back(tab)
  expect is_inked(tab, 48.0, 30.0)
}

test "all that's on the sheet is kept at each pause, whichever tool is down and whatever holds it" {
  set_time_limit(120s)
  (tool, holder) = (each("Brush", "Thimble"), each("keys", "pointer"))
  tab = open_blank_sheet()
  dab(tab, 110.0, 300.0)
  tab.click(tool)
  point_at(tab, 100.0, 300.0)
  if holder == "keys" { tab.press_in(css("#mat"), "space") } else { tab.pointer_down() }
  for x in [160.0, 220.0] {
    before = ledger(tab).wet
    if holder == "keys" {
      for _ in 0..6 { tab.press("right") }
    } else {
      point_at(tab, x, 300.0)
    }

    wait(1s)
    expect ledger(tab).wet != before and stored_sheet(tab)?.ledger().supplied == ledger(tab).wet
  }
}

test "a kept sheet that can't be read gives way to the opening example" {
  tab = open_blank_sheet()
  wait(500ms)
  tab.store_file("sheet", "not a sheet".bytes)
  come_back(tab)
  expect ledger(tab).wet > 0
}

type FakeDrawer { answer: Drawer.open }

FakeDrawer is Drawer {
  fn open(self) -> Drawer.open { @answer }
}

test "a kept sheet that the browser fails to read isn't overwritten"
    with Drawer = FakeDrawer { answer: :stuck } {
  tab = open_blank_sheet()
  tab.store_file("sheet", "a day's work".bytes)
  dab(tab, 100.0, 300.0)
  wait(500ms)
  is_intact = tab.stored_file("sheet")?.body == "a day's work".bytes
  expect is_intact and is_inked(tab, 100.0, 300.0)
}

test "whatever is kept and can't be opened stays as it is, until the person replaces it" {
  set_time_limit(120s)
  tab = open_blank_sheet()
  dab(tab, 30.0, 30.0)
  wait(500ms)
  whole = (tab.stored_file("sheet") else panic("it was kept")).body
  damaged = each(whole[..0], whole[..whole.size - 1], "from some later version".bytes)
  tab.store_file("sheet", damaged)
  come_back(tab)
  tab.click("New sheet")
  tab.click("Brush")
  dab(tab, 100.0, 300.0)
  dab(tab, 200.0, 300.0)
  wait(1m)
  is_intact = tab.stored_file("sheet")?.body == damaged
  expect is_intact and tab.has_text(css("body"), "couldn't be opened")

  tab.click("Replace it")
  come_back(tab)
  expect is_inked(tab, 100.0, 300.0) and is_inked(tab, 200.0, 300.0)
  expect not tab.has_text(css("body"), "couldn't be opened")
}

const warning = "This browser won't keep your sheet. Save the picture before you go."

test "the person is told if the sheet can't be kept, until it can, and again if it can't" {
  set_time_limit(120s)
  tab = open_blank_sheet()
  tab.click("Always")
  tab.set_storage_full(true)
  dab(tab, 100.0, 300.0)
  wait(500ms)
  expect tab.is_visible(warning)
  wait(1m)
  expect tab.is_visible(warning)

  tab.set_storage_full(false)
  dab(tab, 200.0, 300.0)
  wait(500ms)
  expect not tab.is_visible(warning) and dabs_in_new_tab() == [100, 200]

  tab.set_storage_full(true)
  dab(tab, 300.0, 300.0)
  wait(500ms)
  expect tab.is_visible(warning)
}

const clash =
  "Another tab has changed the sheet, so work here isn't kept unless it replaces that one."

test "a tab doesn't save over another tab's picture until the person says so" {
  set_time_limit(120s)
  first = open_blank_sheet()
  dab(first, 100.0, 300.0)
  second = open_page()
  wait(500ms)
  dab(second, 200.0, 300.0)
  wait(500ms)
  expect notices(first) == [] and notices(second) == []

  dab(first, 300.0, 300.0)
  expect dabs_in_new_tab() == [100, 200]
  expect notices(first) == [clash] and notices(second) == []

  first.click("Replace it")
  expect dabs_in_new_tab() == [100, 300]
  expect notices(first) == [] and notices(second) == []

  dab(second, 400.0, 300.0)
  expect dabs_in_new_tab() == [100, 300] and notices(second) == [clash]
  come_back(second)
  expect is_inked(second, 300.0, 300.0) and not is_inked(second, 200.0, 300.0)
  expect notices(second) == []
}

// A picture here is its row of dabs, each known by its `x`.
const spots = List.filled_by(50, index => 20 + 20 * index)

fn dabs_on(picture: Press) -> List<Int> {
  blue = picture.separations[Int(Pigment.blue)].sheet
  spots.filter(x => blue.cell(Place { x, y: 300 }).dry > 0)
}

fn says_work_is_not_kept(tab: BrowserTab) -> Bool {
  tab.has_text(css("body"), "won't keep") or tab.has_text(css("body"), "isn't kept")
}

// The person clears away whatever they can, and leaves the page for a minute.
fn linger(tab: BrowserTab) {
  if tab.count("Dismiss") == 1 { tab.click("Dismiss") }
  wait(1m)
}

test "in any session, the page says that work isn't kept for just as long as it isn't" {
  set_time_limit(120s)
  (is_damaged, seed) = each((false, 1), (true, 2))
  tab = open_blank_sheet()
  if is_damaged {
    tab.store_file("sheet", "not a sheet".bytes)
    tab.reload()
    undo_opening_example(tab)
  }

  tab.click("Always")
  var rng = random.new(seed), shown = List<Int>()
  for x in spots[..16] {
    tab.set_storage_full(rng.below(2) == 0)
    dab(tab, F64(x), 300.0)
    shown.push(x)
    if rng.below(2) == 0 { linger(tab) }
    if rng.below(4) == 0 and tab.is_visible("Replace it") { tab.click("Replace it") }
    wait(500ms)
    expect says_work_is_not_kept(tab) == (stored_sheet(tab).map(dabs_on) != shown)
  }
}

// A plain model of one tab. It's behind if another has saved since it opened or saved the sheet.
data Visit { tab: BrowserTab, shown: List<Int>, is_behind: Bool = false, is_told: Bool = false }

test "in any session with several tabs, only Replace it gives up another tab's work" {
  set_time_limit(120s)
  var rng = random.new(each(1, 2)), kept: List<Int> = [spots[0]]
  first = open_blank_sheet()
  dab(first, F64(spots[0]), 300.0)
  var visits = [first, open_page(), open_page()].map(tab => Visit { tab, shown: kept })
  wait(500ms)
  for x in spots[1..20] {
    edit visit = visits[rng.below(visits.size)]
    var saves = false
    if visit.is_told and rng.below(3) == 0 {
      visit.tab.reload()
      visit = Visit { tab: visit.tab, shown: kept }
    } else if visit.is_told and rng.below(2) == 0 {
      visit.tab.click("Replace it")
      saves = true
    } else {
      dab(visit.tab, F64(x), 300.0)
      visit.shown.push(x)
      (saves, visit.is_told) = (not visit.is_behind, visit.is_behind)
    }

    if saves {
      (kept, visit.is_told) = (copy visit.shown, false)
      saver = visit.tab
      for edit other in visits { other.is_behind = other.tab != saver }
    }

    wait(500ms)
    expect stored_sheet(first).map(dabs_on) == kept
    for other in visits { expect says_work_is_not_kept(other.tab) == other.is_told }
  }
}

test "if two tabs save at the same moment, one is kept whole, and the other is told by its next save" {
  set_time_limit(120s)
  tabs = [open_blank_sheet(), open_blank_sheet()]
  for index, tab in tabs {
    point_at(tab, 100.0 + 100.0 * F64(index), 300.0)
    tab.pointer_down()
  }

  for tab in tabs { tab.pointer_up() }
  wait(500ms)
  kept = dabs_in_new_tab()
  expect kept == [100] or kept == [200]
  (winner, loser) = if kept == [100] { (tabs[0], tabs[1]) } else { (tabs[1], tabs[0]) }
  dab(loser, 300.0, 300.0)
  expect dabs_in_new_tab() == kept and notices(loser) == [clash] and notices(winner) == []
}

test "saves that follow hard on one another aren't taken for another tab's" {
  set_time_limit(120s)
  tab = open_blank_sheet()
  tab.set_frame_rate(60)
  always(
    () => notices(tab) == [],
    () => {
      for x in spots[..8] {
        point_at(tab, F64(x), 300.0)
        tab.pointer_down()
        tab.pointer_up()
        wait(17ms)
      }

      wait(500ms)
    },
  )

  expect stored_sheet(tab).map(dabs_on) == spots[..8]
}

test "a sheet that an earlier version of the page kept is opened, and guarded in the same way" {
  set_time_limit(120s)
  is_changed_meanwhile = each(false, true)
  tab = open_blank_sheet()
  tab.store_file("sheet", one_speck(100))
  expect tab.stored_file("sheet")?.name == "sheet"
  come_back(tab)
  if is_changed_meanwhile { tab.store_file("sheet", one_speck(200)) }
  dab(tab, 300.0, 300.0)
  wait(500ms)
  expected: List<Int> = if is_changed_meanwhile { [200] } else { [100, 300] }
  expect stored_sheet(tab).map(dabs_on) == expected
    and says_work_is_not_kept(tab) == is_changed_meanwhile
}

fn one_speck(x: Int) -> List<u8> {
  var press = Press()
  press.lay(Place { x, y: 300 }, :blue, 700)
  keepsake.pack(press)
}

test "a sheet is kept again after the browser has cleared its storage" {
  tab = open_blank_sheet()
  dab(tab, 100.0, 300.0)
  wait(500ms)
  tab.store_file("sheet", none)
  dab(tab, 200.0, 300.0)
  wait(500ms)
  expect stored_sheet(tab).map(dabs_on) == [100, 200] and notices(tab) == []
}

test "Replace it keeps the person's own picture, and not an example that's on show" {
  set_time_limit(120s)
  tab = open_blank_sheet()
  tab.store_file("sheet", one_speck(200))
  dab(tab, 100.0, 300.0)
  play_to_end(tab, "A wreath")
  expect notices(tab) == [example_note, clash]
  tab.click("Replace it")
  expect dabs_in_new_tab() == [100] and notices(tab) == [example_note]
}

test "an idle click in an older tab doesn't overwrite the newer tab's sheet" {
  set_time_limit(120s)
  older = open_blank_sheet()
  dab(older, 100.0, 300.0)
  come_back(older)
  newer = open_page()
  wait(500ms)
  dab(newer, 200.0, 300.0)
  wait(500ms)
  dab(older, -30.0, 300.0)
  older.press("ctrl+z")
  come_back(older)
  expect is_inked(older, 100.0, 300.0) and is_inked(older, 200.0, 300.0)
}
