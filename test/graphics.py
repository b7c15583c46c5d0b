#!/usr/bin/env -S python3 -B
"""Takes the page's canvases away, as a browser does when it resets its graphics."""
import random

from helpers.chromium import Chromium, expect, wait_for

# These put the canvases on a GPU that's drawn in software.
GPU = ["--use-angle=swiftshader", "--enable-unsafe-swiftshader", "--ignore-gpu-blocklist",
       "--enable-gpu-rasterization"]

# A real reset takes every canvas, and gives them back in an order of its own. This lets a test
# choose. What's drawn on a canvas while it's lost is gone when it comes back.
RESETS = """
window.canvases = [...document.querySelectorAll("canvas"), ...offscreen];
window.reset = (index, event) => {
  canvases[index].getContext("2d").reset();
  canvases[index].dispatchEvent(new Event(event));
};
canvases.length
"""

# While the GPU is away, even a new canvas reads as blank, unless it's kept off the GPU.
LOST_READS = """
const { prototype } = OffscreenCanvasRenderingContext2D, read = prototype.getImageData;
prototype.getImageData = function (x, y, width, height) {
  const isThere = this.getContextAttributes().willReadFrequently;
  return isThere ? read.call(this, x, y, width, height) : new ImageData(width, height);
};
"""

# Every canvas is lost, even a new one, and stays so.
NO_GRAPHICS = """
for (const { prototype } of [CanvasRenderingContext2D, OffscreenCanvasRenderingContext2D]) {
  prototype.putImageData = () => {};
  prototype.isContextLost = () => true;
}
sheet.getContext("2d").reset();
"""

# Each is some buttons, and then a drag.
WORK = [
    (["Brush"], [(300, 100), (350, 700)]),
    (["Barrel"], [(100, 300), (900, 300)]),
    (["Bottle"], [(900, 320), (100, 320)]),
    (["Peel"], [(0, 0), (500, 200)]),
    (["Tape"], [(400, 250), (600, 350)]),
    (["Fold top to bottom", "Thimble"], [(100, 500), (500, 500)]),
    (["Undo", "Goose"], [(700, 600)]),
]


def print_geese(browser):
    """Gives a tab with a run of geese inside a taped margin, and the figures before the run."""
    tab = browser.open_wet_sheet()
    tab.click("Tape the margin", "Goose")
    tab.drag((200, 300))
    tab.settle()
    before_run = tab.figures()
    tab.click("Straight")
    tab.drag((100, 300), (1100, 300))
    tab.settle()
    return tab, before_run


def check_real_reset(browser):
    tab, before_run = print_geese(browser)
    pictures, figures = tab.pictures(), tab.figures()
    saved = tab.save_picture()
    expect(saved, pictures["sheet"], "the saved picture is the sheet")

    tab.run("sheet.addEventListener('contextlost', () => wasLost = true)")
    for _ in range(2):
        tab.run("window.wasLost = false")
        browser.call("Browser.crashGpuProcess")
        wait_for(lambda: tab.run("wasLost"), True, "the browser loses its canvases")
        expect(tab.save_picture(), saved, "the saved picture doesn't wait for them")
        wait_for(tab.pictures, pictures, "the pictures come back by themselves")
        expect(tab.figures(), figures, "the figures are as they were")
        expect(tab.save_picture(), saved, "the saved picture is as it was")

    tab.click("Undo")
    wait_for(tab.figures, before_run, "one Undo takes back the run")


def work_on(tab, labels, places):
    tab.click(*labels)
    tab.drag(*places)
    tab.settle()


def check_any_reset(browser, rng):
    """Some canvases go, the work goes on, and they come back one by one in any order."""
    jobs = rng.sample(WORK, len(WORK))
    untroubled, _ = print_geese(browser)
    wanted = []
    for job in jobs:
        work_on(untroubled, *job)
        wanted.append((untroubled.pictures(), untroubled.figures()))
    untroubled.close()

    tab, _ = print_geese(browser)
    tab.run(LOST_READS)
    for job, (pictures, figures) in zip(jobs, wanted):
        count = tab.run(RESETS)
        lost = rng.sample(range(count), rng.choice([1, count // 2, count]))
        for index in lost:
            tab.run(f"reset({index}, 'contextlost')")
        work_on(tab, *job)
        expect(tab.save_picture(), pictures["sheet"], f"the saved picture is whole without {lost}")
        for index in lost:
            tab.run(f"reset({index}, 'contextrestored')")
            tab.settle()
        expect((tab.pictures(), tab.figures()), (pictures, figures), f"all is back after {lost}")
    tab.close()


def check_no_graphics(browser):
    tab, _ = print_geese(browser)
    tab.run(NO_GRAPHICS)
    expect(tab.save_picture(), "This browser couldn't make the picture.", "there's no blank file")


with Chromium() as chromium:
    check_any_reset(chromium, random.Random(1))
    check_any_reset(chromium, random.Random(2))
    check_no_graphics(chromium)

with Chromium(*GPU) as chromium:
    check_real_reset(chromium)
