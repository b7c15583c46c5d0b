import ./rules/brush { Brush }
import ./rules/color { Color }

fn dab(x: F64, radius: F64) -> Command {
  :begin(:brush(Brush { color: :soot, radius }), Point { x, y: 100.0 })
}

fn reopen(kept: [u8]) -> Engine { resume(kept) else panic("it couldn't be read") }

// This keeps the sheet as the page does, after any frame in which the draft has moved on.
test "the person's sheet is the one that's kept, however the commands fall into frames" {
  mine: List<Command> = [dab(100.0, 2.0), :finish, dab(200.0, 2.0)]
  example: List<Command> = [:start_example, dab(300.0, 9.0), :finish, :end_example]
  lift: List<Command> = if each(true, false) { [:finish] } else { [] }
  commands = mine + lift + example + example
  var running = start(), draft = 0, kept = List<u8>()
  for frame in commands.chunks(each(1, 2, 3, 12)) {
    report = perform(edit running, frame)
    if report.draft != draft { (draft, kept) = (report.draft, pack(running)) }
  }

  var alone = start(), next_visit = reopen(kept)
  units = perform(edit alone, mine).ledger.wet
  expect perform(edit next_visit, []).ledger == Ledger { dry: units, supplied: units }

  // Once the person adds to an example, it's theirs.
  added = perform(edit running, [dab(400.0, 2.0), :finish])
  next_visit = reopen(pack(running))
  expect added.draft != draft and perform(edit next_visit, []).ledger.dry == added.ledger.wet
}

type Deed = paint | roll | watch | wipe | dry | wait | new_sheet | undo | redo

// Each deed paints at an `x` of its own, so no two examples make the same picture.
fn Deed.commands(self, x: F64) -> List<Command> {
  thimble = Setup { roller: :thimble, guide: :straight, pressure: :firm }
  run: List<Command> = [
    :begin(:roller(thimble), Point { x: 0.0, y: 100.0 }),
    :drag(Point { x: 100.0, y: 100.0 }),
    :finish,
  ]

  match self {
    :paint => [dab(x, 1.0), :finish]
    :roll => run
    :watch => [Command.start_example, dab(x, 2.0)] + run + [Command.end_example]
    :wipe => [:wipe(:thimble)]
    :dry => [:dry_all]
    :wait => [:air(130)]
    :new_sheet => [:new_sheet]
    :undo => [:undo]
    :redo => [:redo]
  }
}

type Deeds = List<Deed> where it.size <= 10

// Saving the same picture again would do harm too, since another tab may have saved a newer one.
test "in any session, the person's own picture is saved each time that it changes, and no other" (
  deeds: Deeds,
) {
  set_time_limit(120s)
  var running = start(), draft = 0
  var shown = keepsake.pack(Press()), kept = keepsake.pack(Press())

  // For each picture that has been on the sheet, this has the person's own as it was then.
  var own = Map.of([shown], picture => (picture, picture))
  for index, deed in [Deed.paint, :watch] + deeds {
    report = perform(edit running, deed.commands(5.0 + 5.0 * F64(index)))
    before = replace(edit shown, keepsake.pack(running.studio.press))
    if deed == :watch { own[shown] = copy own[before] }
    if deed is (:paint | :roll | :new_sheet) and shown != before { own[shown] = copy shown }

    (is_saved, is_due) = (report.draft != draft, own[shown] != kept)
    if is_saved { (draft, kept) = (report.draft, pack(running)) }
    is_right = kept == own[shown]
    expect is_right and is_saved == is_due
  }
}

// On a new sheet, the Thimble picks up a dot that's `off` cells from the middle of its drum.
fn pick_up(color: Color, off: Int) -> List<Command> {
  dot = Command.begin(:brush(Brush { color, radius: 2.0 }), Point { x: 20.0, y: 100.0 + F64(off) })
  [Command.new_sheet, dot] + Deed.roll.commands(0.0)
}

// The page draws a drum again only when the report on it has changed.
test "a drum is drawn again when several undos in one frame change its color" {
  var running = start()
  cobalt = perform(edit running, pick_up(:cobalt, 0))
  raspberry = perform(edit running, pick_up(:raspberry, 0))
  undone = perform(edit running, [:undo, :undo, :undo])
  expect undone.drum(:thimble) == cobalt.drum(:thimble)
  expect undone.drum(:thimble) != raspberry.drum(:thimble)
}

type Offset = Int where -20 <= it <= 20

test "whenever a drum's picture changes, so does its report" (loads: [(Color, Offset); 2]) {
  set_time_limit(120s)
  var running = start()
  first = perform(edit running, pick_up(loads[0].0, loads[0].1)).drum(:thimble)
  picture = unwrapped(running, :thimble)
  second = perform(edit running, pick_up(loads[1].0, loads[1].1)).drum(:thimble)
  looks_the_same = unwrapped(running, :thimble) == picture
  expect looks_the_same or second != first
}
