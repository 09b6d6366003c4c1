#!/usr/bin/env python3
"""With the browser's own quota used up, removing films makes the room for one that had none."""
import base64
import sys

sys.dont_write_bytecode = True
from chromium import Tab, becomes_true, open_browser


def receive(tab, name, picture):
    label = base64.urlsafe_b64encode(name.encode()).decode().rstrip("=")
    tab.run(f"location.hash = '{label}.square3-aaaaaaaaa-333333333-{picture}'")
    assert becomes_true(30, lambda: tab.film_open() == f"{name} A 0"), tab.film_open()


with open_browser() as browser:
    tab = Tab(browser)
    receive(tab, "Old", "444333222")
    receive(tab, "Spare", "243243243")
    tab.fill_storage()
    receive(tab, "New", "444243222")
    assert becomes_true(30, tab.shows_notice), "storage isn't full"
    for name in ["Old", "Spare"]:
        tab.choose_film(name)
        tab.click("Remove film")
        tab.click("Remove")
        assert becomes_true(30, lambda: tab.film_open() != f"{name} A 0"), f"{name} is still open"

    tab.load()
    tab.click("Films")
    assert becomes_true(30, lambda: tab.texts("#own"))
    assert tab.texts("#own .name") == ["1. New"], tab.texts("#own .name")
