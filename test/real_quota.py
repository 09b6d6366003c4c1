#!/usr/bin/env python3
"""With the browser's own quota used up, a film that had no room gets the first that's made."""
import sys

sys.dont_write_bytecode = True
from chromium import Tab, becomes_true, open_browser

# Removing films makes the room.
with open_browser() as browser:
    tab = Tab(browser)
    tab.receive("Old", "444333222")
    tab.receive("Spare", "243243243")
    tab.fill_storage()
    tab.receive("New", "444243222")
    assert becomes_true(30, tab.shows_notice), "storage isn't full"
    for name in ["Old", "Spare"]:
        tab.choose_film(name)
        tab.click("Remove film")
        tab.click("Remove")
        assert becomes_true(30, lambda: tab.film_open() != f"{name} A 0"), f"{name} is still open"

    tab.load()
    assert tab.gallery()[1] == ["1. New"], tab.gallery()

# There's room for the film or for both tries, but not for all three.
with open_browser() as browser:
    tab = Tab(browser)
    tab.fill_storage()
    tab.click("Turn C down")
    tab.receive("New", "444243222")
    tab.free_characters(100)
    tab.click("Turn C down")
    assert tab.film_open() == "New C 1" and tab.shows_notice(), tab.film_open()
    tab.load()
    assert tab.film_open() == "Sunset A 0", tab.film_open()
    assert tab.gallery()[1] == ["1. New"], tab.gallery()
