import ./share { percent, whole }

const here = Place { x: 10, y: 10 }
const touch = [Contact { lane: 3, place: here, share: whole }]

test "paint goes both ways in one touch" {
  var ink = Separation()
  ink.paint(here, 1000)
  ink.roll(:spool, 7, touch, percent(25))
  expect (ink.sheet.cell(here).wet, ink.film(:spool).rows[7][3]) == (500, 500)

  // Half of the sheet's 500 goes up, and a quarter of the roller's 500 comes down.
  ink.roll(:spool, 7, touch, percent(25))
  expect (ink.sheet.cell(here).wet, ink.film(:spool).rows[7][3]) == (375, 625)
}

test "a roller takes only the wet paint that lies over dry paint" {
  var ink = Separation()
  ink.paint(here, 1000)
  ink.air(240)
  ink.roll(:spool, 7, touch, percent(25))
  expect ink.film(:spool).units == 0

  ink.paint(here, 60)
  ink.roll(:spool, 7, touch, percent(25))
  expect (ink.film(:spool).units, ink.sheet.wet(), ink.sheet.dry()) == (30, 30, 1000)
}

test "painting twice in one place tops the paint up, and doesn't pile it on" {
  var ink = Separation()
  for coat in [u32(600), 1000, 200] { ink.paint(here, coat) }
  expect (ink.supplied, ink.sheet.wet()) == (1000, 1000)
}

test "wiping moves one roller's paint to the rag" {
  var ink = Separation()
  ink.paint(here, 1000)
  ink.roll(:spool, 7, touch, percent(25))
  ink.roll(:barrel, 7, touch, percent(25))
  ink.wipe(:spool)
  expect (ink.on_rag, ink.film(:spool).units, ink.film(:barrel).units) == (500, 0, 250)
}
