#!/usr/bin/env python3
"""A second after the browser has restored its graphics, the page looks as it did before."""
import sys
import time

sys.dont_write_bytecode = True
from chromium import GPU_FLAGS, Tab, becomes_true, open_browser

# A canvas is read through a copy, since reading it often would take it off the GPU.
PIXELS = """new Promise(done => requestAnimationFrame(() => requestAnimationFrame(() => {
  const canvas = document.querySelector("#target")
  const copy = new OffscreenCanvas(96, 96).getContext("2d", { willReadFrequently: true })
  copy.drawImage(canvas, 0, 0, 96, 96)
  done([...copy.getImageData(0, 0, 96, 96).data])
})))"""


def difference(before, after):
    return sum(abs(a - b) for a, b in zip(before, after)) / len(before)


with open_browser(GPU_FLAGS) as browser:
    tab = Tab(browser)
    tab.send("Emulation.setEmulatedMedia", features=[{"name": "prefers-reduced-motion", "value": "reduce"}])
    tab.choose_film("Crown")
    tab.click("Turn D down")
    tab.run("window.restored = 0; addEventListener('contextrestored', () => restored++, true)")
    before = tab.run(PIXELS)
    assert any(before), "nothing is painted"

    browser.send("Browser.crashGpuProcess")
    assert becomes_true(120, lambda: tab.run("restored") == 2), "the graphics weren't reset"
    time.sleep(1)
    changed_by = difference(before, tab.run(PIXELS))
    assert changed_by < 1, f"the target's colors have changed by {changed_by:.1f} of 255"
    assert tab.film_open() == "Crown D 1", tab.film_open()
