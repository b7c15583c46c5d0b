import ./share { percent, whole }

const here = Place { x: 10, y: 10 }
const touch = [Contact { lane: 3, place: here, share: whole }]

test "paint goes both ways in one touch" {
  var ink = Separation()
  ink.paint(here, 1000)
  ink.roll(Mask(), :spool, 7, touch, percent(25))
  expect (ink.sheet.cell(here).wet, ink.film(:spool).rows[7][3]) == (500, 500)

  // Half of the sheet's 500 goes up, and a quarter of the roller's 500 comes down.
  ink.roll(Mask(), :spool, 7, touch, percent(25))
  expect (ink.sheet.cell(here).wet, ink.film(:spool).rows[7][3]) == (375, 625)
}

test "a roller takes only the wet paint that lies over dry paint" {
  var ink = Separation()
  ink.paint(here, 1000)
  ink.air(240)
  ink.roll(Mask(), :spool, 7, touch, percent(25))
  expect ink.film(:spool).units == 0

  ink.paint(here, 60)
  ink.roll(Mask(), :spool, 7, touch, percent(25))
  expect (ink.film(:spool).units, ink.sheet.wet(), ink.sheet.dry()) == (30, 30, 1000)
}

test "painting twice in one place tops the paint up, and doesn't pile it on" {
  var ink = Separation()
  for coat in [u32(600), 1000, 200] { ink.paint(here, coat) }
  expect (ink.supplied, ink.sheet.wet()) == (1000, 1000)
}

test "wiping moves one roller's paint to the rag" {
  var ink = Separation()
  ink.paint(here, 1000)
  ink.roll(Mask(), :spool, 7, touch, percent(25))
  ink.roll(Mask(), :barrel, 7, touch, percent(25))
  ink.wipe(:spool)
  expect (ink.on_rag, ink.film(:spool).units, ink.film(:barrel).units) == (500, 0, 250)
}

// On a slant or a curve, a lane meets parts of several cells, and a cell meets several lanes.
type OneOfThree = Int where 0 <= it < 3
data Touch { lane: OneOfThree, x: OneOfThree, share: Share }

// Each touch goes by the paint that was there before the row came down, for as long as that lasts.
// `tape` is none for a cell that isn't covered.
fn press_plainly(
  edit paper: [Int],
  edit tape: [Int?],
  edit drum: [Int],
  touches: [Touch],
  gives: Int,
) {
  (paper_before, drum_before) = (paper.map(units => units), drum.map(units => units))
  for Touch { lane, x, share } in touches {
    up = min(paper[x], (paper_before[x] * (share / 2)).ceil_div(65_536))
    down = min(drum[lane], (drum_before[lane] * (share * gives / 65_536)).ceil_div(65_536))
    if tape[x] is some(units) {
      tape[x] = units + down
      drum[lane] -= down
    } else {
      paper[x] += down - up
      drum[lane] += up - down
    }
  }
}

test "lanes that share cells match a plain model" (
  coats: [u16; 3],
  covered: [Bool; 3],
  passes: List<List<Touch>>,
  gives: Share,
) {
  var ink = Separation(), paper = coats.map(coat => Int(coat)), drum = [0, 0, 0]
  for x, coat in coats { ink.paint(Place { x, y: 0 }, coat) }
  var mask = Mask(), tape = covered.map(is_covered => if is_covered { some(0) } else { none })
  for x, is_covered in covered { mask.set(Place { x, y: 0 }, is_covered) }
  for touches in passes {
    contacts =
      touches.map(it => Contact { lane: it.lane, place: Place { x: it.x, y: 0 }, share: it.share })
    ink.roll(mask, :spool, 7, contacts, gives)
    press_plainly(edit paper, edit tape, edit drum, touches, gives)
    for at in 0..3 {
      expect ink.sheet.cell(Place { x: at, y: 0 }).wet == paper[at]
      expect ink.on_tape.at(Place { x: at, y: 0 }) == (tape[at] else 0)
      expect ink.film(:spool).rows[7][at] == drum[at]
    }
  }
}
