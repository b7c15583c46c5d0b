const spot = Place { x: 41, y: 799 }

test "paint is wet until its last tick, and then dry" {
  var sheet = Sheet.blank()
  sheet.trade(spot, 0, 500)
  sheet.air(239)
  expect (sheet.wet(), sheet.dry()) == (500, 0)
  sheet.air(1)
  expect (sheet.wet(), sheet.dry()) == (0, 500)
  expect sheet.cell(spot).dry == 500
}

test "fresh paint keeps wet paint open, but doesn't wet what has dried" {
  var sheet = Sheet.blank()
  sheet.trade(spot, 0, 500)
  sheet.air(240)
  sheet.trade(spot, 0, 30)
  sheet.air(200)
  sheet.trade(spot, 0, 4)
  sheet.air(200)
  expect (sheet.wet(), sheet.dry()) == (34, 500)
}

test "taking paint doesn't keep the rest wet for longer" {
  var sheet = Sheet.blank()
  sheet.trade(spot, 0, 500)
  sheet.air(200)
  sheet.trade(spot, 100, 0)
  sheet.air(40)
  expect (sheet.wet(), sheet.dry()) == (0, 400)
}

test "a copy of a sheet doesn't change with it" {
  var sheet = Sheet.blank()
  before = copy sheet
  sheet.trade(spot, 0, 500)
  expect before.cell(spot) == Cell {} and sheet.cell(Place { x: 1, y: 39 }) == Cell {}
}

expect place_at(1199, 799) == Place { x: 1199, y: 799 }
expect place_at(1200, 0) is none and place_at(0, 800) is none and place_at(-1, 0) is none
