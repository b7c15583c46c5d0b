#!/usr/bin/env -S python3 -B
"""Takes the page's canvases away, as a browser does when it resets its graphics."""
from helpers.chromium import Chromium, expect, wait_for

# These put the canvases on a GPU that's drawn in software.
GPU = ["--use-angle=swiftshader", "--enable-unsafe-swiftshader", "--ignore-gpu-blocklist",
       "--enable-gpu-rasterization"]


def print_geese(browser):
    """Gives a tab with a run of geese inside a taped margin, and the figures before the run."""
    tab = browser.open_wet_sheet()
    tab.click("Tape the margin", "Goose")
    tab.drag((200, 300))
    tab.settle()
    before_run = tab.figures()
    tab.click("Straight")
    tab.drag((100, 300), (1100, 300))
    tab.settle()
    return tab, before_run


def check_real_reset(browser):
    tab, before_run = print_geese(browser)
    pictures, figures = tab.pictures(), tab.figures()
    saved = tab.save_picture()
    expect(saved, pictures["sheet"], "the saved picture is the sheet")

    tab.run("window.losses = 0; sheet.addEventListener('contextlost', () => losses++)")
    for count in [1, 2]:
        browser.call("Browser.crashGpuProcess")
        wait_for(lambda: tab.run("losses"), count, "the browser loses its canvases")
        wait_for(tab.pictures, pictures, "the pictures come back by themselves")
        expect(tab.figures(), figures, "the figures are as they were")
        expect(tab.save_picture(), saved, "the saved picture is as it was")

    tab.click("Undo")
    wait_for(tab.figures, before_run, "one Undo takes back the run")


with Chromium(*GPU) as chromium:
    check_real_reset(chromium)
