# Reviews

## 2027-01-09, at 3295ce5

I found three bugs, all in the page, and none in how paint moves. Places are in cells.

### Bugs, worst first

**1. In a window that's narrow and short, the sheet hides every control.**

- Input: open the page at 568 by 320, which is a small phone on its side, and scroll down to pick a
  roller. It's the same at 600 by 400, 630 by 360 and 639 by 480, and at 512 by 288, the size that a
  1280 by 720 window has at 250% zoom.
- Right answer: the controls can be scrolled into view and pressed. The tickets say that they fit on a
  phone, and without them a finger can't pick a roller, a color or a fold.
- What it did: the sheet stays at the top and fills the window, and the panels pass behind it. I tried
  every scroll position, 4 pixels apart, and none of the panels' 41 controls could be hit. All 41 can
  at 640 by 360, 639 by 540 and 375 by 553.

**2. A stroke is lost if the tab is hidden while it's being drawn, and isn't shown again.**

- Input: dab in Soot at (50, 50). Drag the brush from (100, 300) toward (1000, 300), and while it's
  still moving, bring another tab to the front. Two seconds later close the first tab, and open the
  page again.
- Right answer: the stroke is there. README.md says that the sheet is kept "whenever you lift the tool,
  or hold it still for half a second", and that the page says so whenever work isn't being kept.
- What it did: the hidden tab had 149,064,434 units and no notice. The reopened sheet had 1,029,267,
  which is just the dab. The whole stroke was lost in 9 of 12 tries. It was lost in 3 of 12 when the
  brush was lifted just as the tab changed, and in none of 24 when it was lifted 30 ms or more before.
  Going back to the tab before closing it keeps the stroke.
- I saw this in the built site, in a Chromium that ran in real time. An earlier session couldn't make it
  happen in a page test.

**3. After the browser resets its graphics, the picture vanishes, and Save picture leaves it out.**

- Input: choose Always, stamp a Goose at (200, 300), and pull the Bottle from (100, 300) to (1100, 300).
  Have the browser lose and restore its canvases, as it does when its GPU process restarts. I used
  DevTools' `Browser.crashGpuProcess`, with accelerated canvases on. Dab at (600, 600), and press
  **Save picture**.
- Right answer: the geese are on the sheet and in the file. The paint is still there, and README.md says
  that the file is "the paper as it would look peeled".
- What it did: the sheet showed only the dab, though Wet was 22,170,283. The Bottle looked clean with
  4,797,213 units on it. The file had the dab on a 120-cell square of paper, and nothing else. There was
  no warning. In a second try tape vanished too, and Undo then Redo, or a reload, brought it all back.

### For the owner to decide

README.md gives or allows each of these, but they could hurt someone.

- **Should a fold give paint to tape?** Dab in Raspberry at (100, 300), press Mask the paint, and dab at
  (1099, 300). Each fold from left to right moves half of what's left of the second mark onto the tape:
  514,587 units, and 964,845 in all after four. The ticket says that a second fold changes nothing, but
  doesn't mention tape.
- **Should a tab say at once that its saved work has been replaced?** Dab in tab A, open B and dab, dab
  in A again, and press Replace it. B still shows its dab, with no notice, though that's no longer kept.
  It would only say so at its next save, so closing it loses the dab without a word.
- **Should drying cost steps of Undo?** With Always, cover the sheet in Midnight and Sunflower, and add 18
  small dabs. Choose 10 s, and press Undo every 11 seconds. It stops after 6 of the 20 steps, and is
  still disabled after a Redo. README.md counts the paper that steps changed, and the dabs changed little.

### What else I tried

- 12 random sessions of strokes, runs, tape, folds, drying, examples, Undo and Redo. Each of the 67 folds
  that changed anything was undone and redone exactly, a second fold without tape changed nothing, and
  the last save always matched the person's own sheet, cell for cell.
- 400 random runs of every roller on every path, through the ring's center and far off the mat. All came
  to rest, with no panic.
- In the built site: Enter held on a fold button, which folds once; F with Caps Lock, and on a slider;
  letting go outside the mat; and the 10 s drying time, which took 10.0 s for a dab and 10.1 s for a full
  sheet. A fold of a full sheet took 0.14 s.
- I didn't try a real phone, another browser, or two tabs that save at the same moment.

### What's called proved

In a scratch copy I made six slips at once, and all 177 claims were still proved. I didn't run the tests
on that copy. README.md now says where each of these proofs stops.

- A sheet with only dry paint or tape counts as bare, so an example can replace it.
- Every save goes ahead as if Replace it had been pressed.
- A refused save never reaches the notice.
- A finger that's down still steers an example's roller.
- Undo drops a recent step, and not the oldest.
- Each new step empties the history first.

## 2027-01-09, second review, at 4c3c0ab

I looked where the review above didn't: at the pixels, the keyboard's focus, the browser's settings, real
storage and touch. I found three more bugs, all in what the page shows. None loses work or moves paint
wrongly. All that follows was seen in the built site, in a Chromium that ran in real time. The code
hasn't changed, so the three bugs above are still open.

### Bugs, worst first

**4. Solid paint has white specks that nothing can cover, and they're in the saved picture.**

- Input: choose Always, and dab in Soot at (192, 86). Or cover the sheet in Soot with the 24 mm brush,
  and press **Save picture**.
- Right answer: those cells are dark, since each holds a full coat, as its neighbors do. The paper's
  grain might show through thin paint, but black paint can't make a cell whiter than bare paper.
- What it did: (192, 86) is pure white, (255, 255, 255). The next cell is (32, 32, 35), and bare paper is
  about (250, 246, 236). The covered sheet has 54 pure white cells, and so has the file. They repeat every 256
  cells, in rows that are plain to see. Two more coats, with **Dry it now** before each, left all 54. In
  Cobalt, (192, 86) got whiter with each of its first three coats, and was still white after 24.

**5. In a narrow window, the control that has the keyboard's focus is hidden behind the sheet.**

- Input: open the page at 600 by 800, and undo the opening example. From the sheet, press Tab until
  **Mask the paint** has the focus, and then Shift+Tab back to Midnight.
- Right answer: each control is in view while it has the focus. The tickets ask that they work by keys,
  and Shift+Tab is the way back from the panels to the sheet.
- What it did: at 28 of the 35 stops on the way back, the control was wholly behind the sheet or its
  hint, so nothing showed what Enter would press. That's every color, stamp, roller, path and pressure.
  Going forward, the three pressures were hidden. At 390 by 750 it was 24 on the way back, and at 700 by
  800 it was none. Unlike in bug 1, these windows have room for the controls.

**6. With high contrast on, the colors can't be told apart.**

- Input: open the page with forced colors, as a Windows contrast theme sets them. I turned on
  `forced-colors: active` through DevTools.
- Right answer: each swatch shows its paint, since that's all there is on it to choose by.
- What it did: the nine that aren't chosen are identical empty circles, white in a light theme and black
  in a dark one. You have to hover over each for its name, or pick it to see it. The bar that shows where
  the paint is vanishes too, though its figures stay.

### For the owner to decide

- **What should the page say when the browser blocks its storage?** Block sites from saving data, and
  open the page for the first time. It says "Your last sheet couldn't be opened. Reload to try again",
  though there never was one. Dab and press Replace it, and it rightly says to save the picture before
  you go. The next dab brings back the advice to reload, and doing that loses both dabs. A warning is
  always up, as README.md says.
- **Should two saves at the same moment go unreported?** README.md names this gap, and it's as it says.
  With tools lifted in two windows up to 10 ms apart, one window's dab wasn't kept and neither had a
  notice, in 8 of 8 tries. At 20 ms or more the later window was told, in 8 of 8. It's the same on a full
  sheet, so one person is unlikely to meet it.

### What else I tried

- Bug 1 can also happen on a small phone that's upright. At 320 by 454, with the notices about an example
  and about another tab both up, none of the 41 controls can be reached. With one notice, all can.
- 10 random sessions, 2,000 steps in all, with up to three fingers, canceled touches, keys, buttons,
  examples and resizing. Nothing panicked, the figures added up, and the canvases matched a fresh
  drawing. At the end of each, the dried sheet came back from a reload pixel for pixel.
- Storage: a real quota that fills and is freed, site data cleared under an open tab, a private window,
  plain HTTP, the Back button, a restart of the browser, and opening a tab while another saves. 150 quick
  dabs on a full sheet were all kept. So was a dab made 50 ms before a reload, or before the tab was closed.
- A double click on Keep this one, which puts Replace it under the pointer if another tab has saved. The
  second click is dropped. Shortcuts do nothing while the help is open or a menu is being typed in, and
  Undo's works on a Russian layout.
- The 10 s drying time took 10.1 s while the Barrel was rolling on a full sheet, and 12.6 s with the
  processor slowed four times.
- I didn't try a real phone, a pen, a screen reader or another browser.
