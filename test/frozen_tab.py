#!/usr/bin/env python3
"""A tab that was frozen gives way to later changes, even those that left storage as it was."""
import sys
import time

sys.dont_write_bytecode = True
from chromium import Tab, becomes_true, open_browser

with open_browser() as browser:
    first, second = Tab(browser), Tab(browser)
    first.fill_storage()
    first.click("Turn C down")
    first.click("Mute")
    first.choose_film("Sash")
    assert becomes_true(30, first.shows_notice), "storage isn't full"
    first.make_room()
    first.send("Page.setWebLifecycleState", state="frozen")
    time.sleep(1)

    second.click("Mute")
    second.click("Unmute")
    second.choose_film("Sunset")
    time.sleep(1)

    first.send("Page.setWebLifecycleState", state="active")
    assert becomes_true(30, lambda: first.texts("[aria-label=Mute]")), "it kept its own Mute"
    time.sleep(1)
    first.click("Turn C down")
    assert becomes_true(30, lambda: not first.shows_notice()), "the notice stayed"

    # Nobody else changed its try on Sunset, so that has been saved.
    first.load()
    assert first.film_open() == "Sunset C 1", first.film_open()
    assert first.texts("[aria-label=Mute]")
