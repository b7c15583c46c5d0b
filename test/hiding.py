#!/usr/bin/env -S python3 -B
"""Hides the tab before the page has drawn its next frame, and never goes back to it."""
import time

from helpers.chromium import Chromium, expect


def stroke(tab, lifts):
    tab.drag((100, 300), (500, 300), (1000, 300), lifts=lifts)


def kept_after(browser, work, is_cut_short):
    tab = browser.open_wet_sheet()
    tab.click("Soot")
    tab.drag((50, 50))
    tab.settle()
    if is_cut_short:
        tab.run("hasFrames = false")
    work(tab)
    if not is_cut_short:
        tab.settle()
    tab.hide()
    time.sleep(2)
    later = tab.reopen()
    return later.figures(), later.pictures()


with Chromium() as browser:
    whole = kept_after(browser, lambda tab: stroke(tab, lifts=True), is_cut_short=False)
    for lifts in [False, True]:
        kept = kept_after(browser, lambda tab: stroke(tab, lifts), is_cut_short=True)
        expect(kept, whole, f"the stroke is kept, with lifts={lifts}")
