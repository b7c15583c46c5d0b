import ./rules/brush { Brush }

fn dab(x: F64, radius: F64) -> Command {
  :begin(:brush(Brush { color: :soot, radius }), Point { x, y: 100.0 })
}

// This keeps the sheet as the page does, after any frame in which the draft has moved on.
test "the person's sheet is the one that's kept, however the commands fall into frames" {
  mine: List<Command> = [dab(100.0, 2.0), :finish, dab(200.0, 2.0)]
  example: List<Command> = [:start_example, dab(300.0, 9.0), :finish, :end_example]
  lift: List<Command> = if each(true, false) { [:finish] } else { [] }
  commands = mine + lift + example + example
  var running = start([]), draft = 0, kept = List<u8>()
  for frame in commands.chunks(each(1, 2, 3, 12)) {
    report = perform(edit running, frame)
    if report.draft != draft { (draft, kept) = (report.draft, pack(running)) }
  }

  var alone = start([]), next_visit = start(kept)
  units = perform(edit alone, mine).ledger.wet
  expect perform(edit next_visit, []).ledger == Ledger { dry: units, supplied: units }

  // Once the person adds to an example, it's theirs.
  added = perform(edit running, [dab(400.0, 2.0), :finish])
  next_visit = start(pack(running))
  expect added.draft != draft and perform(edit next_visit, []).ledger.dry == added.ledger.wet
}
