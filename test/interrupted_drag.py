#!/usr/bin/env python3
"""Neither a right click on a bead nor a drag during which the window loses the focus takes a turn."""
import sys

sys.dont_write_bytecode = True
from chromium import Tab, becomes_true, open_browser


def mouse(tab, event, point, button="left"):
    """Sends a mouse event to a point on the wand, in the units of its layout."""
    box = tab.run("document.querySelector('#film').getBoundingClientRect().toJSON()")
    unit = min(box["width"], box["height"]) / 2.56
    x, y = box["x"] + box["width"] / 2 + point[0] * unit, box["y"] + box["height"] / 2 + point[1] * unit
    tab.send("Input.dispatchMouseEvent", type=event, x=x, y=y, button=button, clickCount=1)


BEAD_OF_B, BOTTOM = (1.045, 0), (0, 1.045)

with open_browser() as browser:
    tab = Tab(browser)
    tab.send("Emulation.setDeviceMetricsOverride", width=1280, height=800, deviceScaleFactor=1, mobile=False)
    tab.choose_film("Undertow")
    assert becomes_true(30, lambda: not tab.texts("dialog")), "the gallery stayed open"
    for event in ["mousePressed", "mouseReleased"]:
        mouse(tab, event, BEAD_OF_B, button="right")
    assert tab.film_open() == "Undertow A 0", tab.film_open()

    # This puts the wand back at once after each drag.
    tab.send("Emulation.setEmulatedMedia", features=[{"name": "prefers-reduced-motion", "value": "reduce"}])
    for loses_focus, shown in [(True, "Undertow A 0"), (False, "Undertow B 1")]:
        tab.run("new Promise(done => requestAnimationFrame(() => requestAnimationFrame(done)))")
        mouse(tab, "mousePressed", BEAD_OF_B)
        mouse(tab, "mouseMoved", BOTTOM)
        if loses_focus:
            tab.run("dispatchEvent(new Event('blur'))")
        mouse(tab, "mouseReleased", BOTTOM)
        assert tab.film_open() == shown, tab.film_open()
