#!/usr/bin/env python3
"""Play goes on if storage is emptied, or if the browser allows the page none."""
import sys
import time

sys.dont_write_bytecode = True
from chromium import Tab, becomes_true, open_browser

BLOCK = """for (const area of ["localStorage", "sessionStorage"]) {
  Object.defineProperty(window, area, { get() { throw new DOMException("blocked", "SecurityError") } })
}"""

# The next step saves the open try and the stars again.
with open_browser() as browser:
    tab, other = Tab(browser), Tab(browser)
    tab.click("Turn B down")
    tab.choose_film("Sash")
    tab.click("Turn C down")
    assert becomes_true(30, lambda: other.run("localStorage['try/Sash']")), "the try wasn't saved"
    other.run("localStorage.clear()")
    time.sleep(1)
    assert tab.film_open() == "Sash C 1", tab.film_open()
    tab.click("Turn D down")
    tab.load()
    tab.choose_film("Sash")
    assert tab.film_open() == "Sash D 2", tab.film_open()
    assert tab.gallery()[0] == "You have 3 of 54 stars.", tab.gallery()

# There's no notice until there's something to save.
with open_browser() as browser:
    tab = Tab(browser)
    tab.send("Page.enable")
    tab.send("Page.addScriptToEvaluateOnNewDocument", source=BLOCK)
    tab.load()
    assert tab.film_open() == "Sunset A 0" and not tab.shows_notice(), tab.film_open()
    tab.click("Turn B down")
    tab.receive("New", "444243222")
    tab.click("Turn C down")
    assert tab.film_open() == "New C 1" and becomes_true(30, tab.shows_notice), tab.film_open()
    assert tab.gallery() == ("You have 3 of 54 stars.", ["1. New"]), tab.gallery()
