#!/usr/bin/env -S python3 -B
"""Hides the tab before the page has drawn its next frame, and never goes back to it.

What's kept is compared with the same work in a tab that had all its frames, and was never hidden.
"""
import random
import time

from helpers.chromium import Chromium, expect, wait_for

TOOLS = ["Brush", "Goose", "Thimble", "Barrel", "Tape", "Peel"]
BUTTONS = ["Fold left to right", "Mask the paint", "Tape the margin", "Undo"]


def lasting_part(tab):
    """The paper's pixels and its dry paint, and which cells are under tape."""
    covered = "pixelsOf(tape).reduce((sum, level, at) => sum + (at % 4 == 3 && level ? at : 0), 0)"
    return tab.run("hashOf(sheet)"), tab.figures().dry, tab.run(covered)


def once_dry(tab):
    tab.settle()
    tab.click("Dry it now")
    tab.settle()
    return lasting_part(tab)


def kept_beside(hidden):
    tab = hidden.open_another()
    kept = lasting_part(tab)
    tab.close()
    return kept


def dabbed_sheet(browser):
    tab = browser.open_wet_sheet()
    tab.click("Soot")
    tab.drag((50, 50))
    tab.settle()
    return tab


def check_stroke(browser, lifts):
    stroke = [(100, 300), (500, 300), (1000, 300)]
    watched = dabbed_sheet(browser)
    watched.drag(*stroke)
    wanted = once_dry(watched)
    watched.close()

    tab = dabbed_sheet(browser)
    tab.run("isStalled = true")
    tab.drag(*stroke, lifts=lifts)
    tab.hide()
    time.sleep(2)
    tab.close()
    expect(kept_beside(tab), wanted, f"the stroke is kept, with lifts={lifts}")


def take_steps(tab, steps):
    for label, places in steps:
        tab.click(label)
        if places:
            tab.drag(*places)


def check_session(browser, rng, last_tool):
    """The frames stop partway through some work, which ends with this tool still down."""
    def path():
        return [(rng.randrange(300, 700), rng.randrange(200, 600)) for _ in range(3)]

    # The first two steps leave paint for a roller, and tape to peel.
    steps = [("Brush", [(300, 400), (700, 400)]), ("Tape", [(400, 200), (500, 600)])]
    steps += [(rng.choice(TOOLS), path()), (rng.choice(BUTTONS), None), (rng.choice(TOOLS), path())]
    drawn, last_path = rng.randrange(len(steps) + 1), path()

    # A rectangle that hasn't been lifted is dropped.
    watched = dabbed_sheet(browser)
    take_steps(watched, steps + ([] if last_tool in ["Tape", "Peel"] else [(last_tool, last_path)]))
    wanted = once_dry(watched)
    watched.close()

    tab = dabbed_sheet(browser)
    take_steps(tab, steps[:drawn])
    tab.run(f"isStalled = true; hearsBlur = {rng.choice(['true', 'false'])}")
    take_steps(tab, steps[drawn:] + [(last_tool, None)])
    tab.drag(*last_path, lifts=False)
    tab.hide()
    wait_for(lambda: kept_beside(tab), wanted, f"all is kept of {steps}, and then {last_tool}")
    tab.close()


with Chromium() as chromium:
    for seed, tool in enumerate(TOOLS):
        check_session(chromium, random.Random(seed), tool)
    check_stroke(chromium, lifts=False)
    check_stroke(chromium, lifts=True)
