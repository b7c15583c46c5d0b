import test_tabs { BrowserTab, css }
import ../helpers { dab, drag_through, next_frame, open_blank_sheet, point_at }

with test_tabs

fn hint(tab: BrowserTab) -> Text { tab.texts(css(".hint span"))[0] }

test "the hint leads from a blank sheet to a print, and explains dry paint" {
  tab = open_blank_sheet()
  expect hint(tab) == "Drag on the sheet to paint a small goose, or anything else."
  tab.click("Spool")
  expect hint(tab) == "There's nothing to pick up yet. Paint or stamp a mark first."
  tab.click("Goose")
  expect hint(tab) == "Press on the sheet to stamp a wet mark."
  dab(tab, 100.0, 100.0)
  expect hint(tab) == "Now pick a roller, and pull it through the wet paint."
  tab.click("Spool")
  expect hint(tab) == "Put the Spool down beside a wet mark, and drag it through."
  drag_through(tab, [(30.0, 100.0), (300.0, 100.0)])
  expect hint(tab) == "The Spool is carrying paint. Drag it anywhere to print a copy every 50 mm."
  tab.click("Dry it now")
  tab.click("Barrel")
  next_frame()
  expect hint(tab) == "The paint has dried, so there's nothing to pick up. Make a fresh mark."
}

test "the turns of a run are counted while it lasts" {
  tab = open_blank_sheet()
  tab.click("Spool")
  point_at(tab, 100.0, 100.0)
  tab.pointer_down()

  // The Spool's handle is 54 cells long, and it's 100 cells round.
  point_at(tab, 404.0, 100.0)
  next_frame()
  expect tab.texts(css(".hint output")) == ["2.5 turns"]
  tab.pointer_up()
  next_frame()
  expect tab.count(css(".hint output")) == 0
}

test "the hint explains the tape tools, and that a roller lifts nothing through tape" {
  tab = open_blank_sheet()
  dab(tab, 100.0, 100.0)
  tab.click("Peel")
  expect hint(tab) == "There's no tape to peel yet. Lay some first."
  tab.click("Tape")
  expect hint(tab) == "Drag from corner to corner to cover part of the paper with tape."
  drag_through(tab, [(50.0, 50.0), (150.0, 150.0)])
  tab.click("Peel")
  expect hint(tab) == "Drag from corner to corner to peel the tape there."
  tab.click("Spool")
  expect hint(tab)
    == "Drag the Spool through a wet mark. It lifts nothing from tape, or from under it."
}
