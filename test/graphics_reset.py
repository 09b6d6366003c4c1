#!/usr/bin/env python3
"""A second after the browser has restored its graphics, the page looks as it did before."""
import sys
import time

sys.dont_write_bytecode = True
from chromium import GPU_FLAGS, Tab, becomes_true, open_browser

# Each canvas's pixels, by its id. It's read through a copy, or the browser would take it off the GPU.
PICTURES = """new Promise(done => requestAnimationFrame(() => requestAnimationFrame(() => {
  done(Object.fromEntries([...document.querySelectorAll("canvas")].map(canvas => {
    const copy = new OffscreenCanvas(96, 96).getContext("2d", { willReadFrequently: true })
    copy.drawImage(canvas, 0, 0, 96, 96)
    return [canvas.id, [...copy.getImageData(0, 0, 96, 96).data]]
  })))
})))"""


def reset_changes_nothing(browser, tab):
    before, film_open = tab.run(PICTURES), tab.film_open()
    assert before and all(any(pixels) for pixels in before.values()), "a canvas is blank"
    tab.run("restored = 0")
    browser.send("Browser.crashGpuProcess")
    assert becomes_true(120, lambda: tab.run("restored") >= len(before)), "the graphics weren't reset"
    time.sleep(1)
    for canvas, pixels in tab.run(PICTURES).items():
        change = sum(abs(old - new) for old, new in zip(before[canvas], pixels)) / len(pixels)
        assert change < 1, f"on {film_open}, #{canvas} has changed by {change:.1f} of 255"

    assert tab.film_open() == film_open, tab.film_open()


for film, side in [("Crown", "D"), ("Daisy", "B")]:
    with open_browser(GPU_FLAGS) as browser:
        tab = Tab(browser)
        tab.run("addEventListener('contextrestored', () => restored++, true)")

        # This stills the shimmer.
        tab.send("Emulation.setEmulatedMedia", features=[{"name": "prefers-reduced-motion", "value": "reduce"}])
        tab.choose_film(film)
        tab.click(f"Turn {side} down")
        assert tab.film_open() == f"{film} {side} 1", tab.film_open()
        reset_changes_nothing(browser, tab)

        # Nor does a second reset, behind a dialog.
        tab.click("How to play")
        reset_changes_nothing(browser, tab)
