import ./sheet { Place }

const taped = Place { x: 5, y: 5 }
const bare = Place { x: 6, y: 5 }

// Lays a unit more at each place in turn. For each, this gives the units in all of any step that
// it makes, and whether the picture has changed.
fn follow(take work: Work, take press: Press, places: [Place]) -> List<(Int?, Bool)?> {
  var reports = List<(Int?, Bool)?>()
  for index, place in places {
    press.lay(place, :black, u32(index + 1))
    progress = work.advance(press)
    reports.push(progress.map(it => (it.step?.ledger().supplied, it.has_changed_picture)))
  }

  reports
}

test "work is a step once, from the press as it found it, and changes the picture once" {
  var press = Press()
  press.lay(taped, :rose, 700)
  press.cover(taped)
  var work = Work.unchanged(press)
  expect work.advance(press) is none
  expect follow(work, press, [bare, bare, taped]) == [(700, true), none, none]
  expect follow(work, press, [taped, taped, bare, bare]) == [(700, false), none, (none, true), none]
  expect follow(:in_example, press, [taped, bare]) == [none, none]
}
