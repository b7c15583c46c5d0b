import ./rules/color { Color }
import ./rules/sheet { Place }
import ./rules/shorthand { at, brush_down }

fn reopen(kept: [u8]) -> Engine { resume(kept) else panic("it couldn't be read") }

// This keeps the sheet as the page does, after any frame in which the draft has moved on.
test "the person's sheet is the one that's kept, however the commands fall into frames" {
  mine: List<Command> = [
    brush_down(at(100.0, 100.0), 2.0), :finish, brush_down(at(200.0, 100.0), 2.0),
  ]
  example: List<Command> = [
    :start_example, brush_down(at(300.0, 100.0), 9.0), :finish, :end_example,
  ]
  lift: List<Command> = if each(true, false) { [:finish] } else { [] }
  commands = mine + lift + example + example
  var running = start(), draft = 0, kept = List<u8>()
  for frame in commands.chunks(each(1, 2, 3, 12)) {
    report = perform(edit running, frame)
    if report.draft != draft { (draft, kept) = (report.draft, pack(running)) }
  }

  var alone = start(), next_visit = reopen(kept)
  units = perform(edit alone, mine).ledger.wet
  expect perform(edit next_visit, []).ledger == Ledger { dry: units, supplied: units }
}

test "someone with no paint on their own paper makes an example theirs by adding to it" {
  // The roller lifts the whole of this mark, since it has just one unit to a cell.
  var press = Press()
  press.lay(Place { x: 20, y: 100 }, :rose, each(0, 1))
  var running = Engine { studio: Studio(press: press) }
  lifted = perform(edit running, Deed.roll.commands(0.0)).ledger
  expect lifted.on_rollers == lifted.supplied

  watched = perform(edit running, Deed.watch.commands(300.0))
  added = perform(edit running, [brush_down(at(400.0, 100.0), 2.0), :finish])
  var next_visit = reopen(pack(running))
  expect added.draft != watched.draft
  expect perform(edit next_visit, []).ledger.dry == added.ledger.wet
}

test "paint that lands only on an example's tape makes the example one's own too" {
  var running = start()
  watched = perform(edit running, [:start_example, :retape(:tape, :margin), :end_example])
  added = perform(edit running, [brush_down(at(20.0, 100.0), 2.0), :finish])
  expect added.draft != watched.draft and reopen(pack(running)).studio.press.has_picture()
}

type Deed =
  | paint
  | roll
  | tape
  | peel
  | fold
  | watch
  | wipe
  | dry
  | wait
  | new_sheet
  | undo
  | redo
  | go_back
  | keep

// Each deed paints at an `x` of its own, so no two examples make the same picture.
fn Deed.commands(self, x: F64) -> List<Command> {
  thimble = Setup { roller: :thimble, guide: :straight, pressure: :firm }
  run: List<Command> = [:begin(:roller(thimble), at(0.0, 100.0)), :drag(at(100.0, 100.0)), :finish]

  match self {
    :paint => [brush_down(at(x, 100.0), 1.0), :finish]
    :roll => run
    :tape => [:begin(:tape(:tape), at(x, 90.0)), :drag(at(x + 20.0, 110.0)), :finish]
    :peel => [:retape(:peel, :everywhere)]
    :fold => [:fold(:left_to_right)]
    :watch => [Command.start_example, brush_down(at(x, 100.0), 2.0)] + run + [Command.end_example]
    :wipe => [:wipe(:thimble)]
    :dry => [:dry_all]
    :wait => [:air(130)]
    :new_sheet => [:new_sheet]
    :undo => [:undo]
    :redo => [:redo]
    :go_back => [:back_to_own]
    :keep => [:keep_shown]
  }
}

type Deeds = List<Deed> where it.size <= 10

// A plain model of which picture is the person's own, and whether it's waiting behind another.
data Owned { picture: List<u8>, is_waiting: Bool = false }
data Model { own: Owned, earlier: List<Owned> = [], later: List<Owned> = [] }

const blank = keepsake.pack(Press())

// `before` has the figures from before the deed, and `shown` is the picture after it.
fn Model.follow(edit self, deed: Deed, before: Report, shown: [u8], has_changed: Bool) {
  worked_on = if @own.is_waiting { copy @own } else { Owned { picture: shown } }
  match deed {
    :paint | :roll | :tape | :peel | :fold => if has_changed { @step(worked_on) }
    :new_sheet => if before.ledger.supplied > 0 or has_changed { @step(worked_on) }
    :watch => @step(Owned { picture: @own.picture, is_waiting: @own.picture != blank })
    :wipe => if before.drum(:thimble).units > 0 { @step(@own) }
    :dry => if before.ledger.wet > 0 { @step(@own) }
    :go_back => if @own.is_waiting { @step(Owned { picture: @own.picture }) }
    :keep => if @own.is_waiting { @step(Owned { picture: shown }) }
    :wait => {}
    :undo => if @earlier.pop() is some(own) { @later.push(replace(edit @own, own)) }
    :redo => if @later.pop() is some(own) { @earlier.push(replace(edit @own, own)) }
  }
}

fn Model.step(edit self, take own: Owned) {
  @earlier.push(replace(edit @own, own))
  @later.clear()
}

// Saving the same picture again would do harm too, since every other tab would then be behind.
test "in any session, the person's own picture is saved each time that it changes, and no other" (
  has_own: Bool,
  is_only_tape: Bool,
  deeds: Deeds,
) {
  set_time_limit(120s)
  var running = start(), report = Report {}, shown = copy blank, kept = copy blank
  var model = Model { own: Owned { picture: blank } }
  own = if is_only_tape { Deed.tape } else { Deed.paint }
  opening: List<Deed> = if has_own { [own, :watch] } else { [:watch] }
  for index, deed in opening + deeds {
    before = replace(edit report, perform(edit running, deed.commands(5.0 + 5.0 * F64(index))))
    was_shown = replace(edit shown, keepsake.pack(running.studio.press))
    has_changed = shown != was_shown or report.ledger.on_tape != before.ledger.on_tape
    model.follow(deed, before, shown, has_changed)

    (is_saved, is_due) = (report.draft != before.draft, model.own.picture != kept)
    if is_saved { kept = pack(running) }
    is_right = kept == model.own.picture

    // With no note up, the picture on show is the kept one, unless it's an example's alone.
    is_told = report.is_own_waiting or shown == kept or kept == blank
    expect is_right and is_saved == is_due
    expect is_told and report.is_own_waiting == model.own.is_waiting
  }
}

// On a new sheet, the Thimble picks up a dot that's `off` cells from the middle of its drum.
fn pick_up(color: Color, off: Int) -> List<Command> {
  dot = brush_down(at(20.0, 100.0 + F64(off)), 2.0, color: color)
  [Command.new_sheet, dot] + Deed.roll.commands(0.0)
}

// The page draws a drum again only when the report on it has changed.
test "a drum is drawn again when several undos in one frame change its color" {
  var running = start()
  cobalt = perform(edit running, pick_up(:cobalt, 0))
  raspberry = perform(edit running, pick_up(:raspberry, 0))
  undone = perform(edit running, [:undo, :undo, :undo])
  expect undone.drum(:thimble) == cobalt.drum(:thimble)
  expect undone.drum(:thimble) != raspberry.drum(:thimble)
}

type Offset = Int where -20 <= it <= 20

test "whenever a drum's picture changes, so does its report" (loads: [(Color, Offset); 2]) {
  set_time_limit(120s)
  var running = start()
  first = perform(edit running, pick_up(loads[0].0, loads[0].1)).drum(:thimble)
  picture = unwrapped(running, :thimble)
  second = perform(edit running, pick_up(loads[1].0, loads[1].1)).drum(:thimble)
  looks_the_same = unwrapped(running, :thimble) == picture
  expect looks_the_same or second != first
}
