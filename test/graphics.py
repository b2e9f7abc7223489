#!/usr/bin/env -S python3 -B
"""The whole picture comes back by itself after the browser resets its graphics."""
import time

from chromium import open_cafe

# The GPU draws the canvases, as it does for most players.
GPU = ["--enable-gpu", "--use-angle=swiftshader", "--enable-unsafe-swiftshader",
       "--ignore-gpu-blocklist", "--enable-gpu-rasterization", "--window-size=900,600"]

# The share of the picture that isn't as it was in a kept one.
CHANGED = """(() => {
  const [now, kept] = [pixels_of(floor).data, window[%r]]
  let changed = 0
  for (let at = 0; at < now.length; at += 4) {
    changed += [at, at + 1, at + 2].some(part => Math.abs(now[part] - kept[part]) > 24)
  }
  return changed / (now.length / 4)
})()"""

# Steam rises, and the weight sways.
MOVING = 0.005

# This finds every canvas that the page draws on, so it notices any that's added.
FIND_CANVASES = """
  window.pens = new Set()
  for (const { prototype } of [HTMLCanvasElement, OffscreenCanvas]) {
    const get_context = prototype.getContext
    prototype.getContext = function (kind, options) {
      const pen = get_context.call(this, kind, options)
      if (!options?.willReadFrequently) pens.add(pen)  // That one is the test's own.
      return pen
    }
  }
  window.restore = pen => {
    pen.reset()
    floor.getContext('2d').reset()  // Otherwise the last frame would show through what's missing.
    pen.canvas.dispatchEvent(new Event('contextrestored'))
  }
"""


def keep_picture(tab, name):
    """This waits for the weight to come to rest, and the sparkles to fade."""
    tab.photograph()
    for _ in range(20):
        tab.run(f"void (window[{name!r}] = pixels_of(floor).data)")
        time.sleep(0.5)
        tab.wait_for_frames(4)
        tab.photograph()
        if tab.run(CHANGED % name) < MOVING / 2:
            return
    raise AssertionError(f"{name} never came to rest")


def expect_picture(tab, name):
    deadline = time.monotonic() + 20
    while True:
        tab.photograph()
        changed = tab.run(CHANGED % name)
        if changed < MOVING:
            return
        assert time.monotonic() < deadline, f"{changed:.0%} of {name} never came back"


def expect_slip(tab, tally, force):
    seen = (tab.tally(), tab.force())
    assert seen == (tally, force), seen


def crash_gpu(tab):
    tab.run("window.is_back = false; floor.oncontextrestored = () => is_back = true")
    tab.call("Browser.crashGpuProcess")
    tab.wait_until("is_back")


def click_floor(tab, column, row):
    place = tab.pixel_of(column, row)
    for kind in ["mousePressed", "mouseReleased"]:
        tab.mouse(kind, place)


def swing_at(tab, column, row, force):
    click_floor(tab, column, row)
    tab.set_force(force)
    tab.swing()


with open_cafe(GPU) as tab:
    tab.choose_room("In the Shade")
    keep_picture(tab, "In the Shade")

    tab.choose_room("Rush Hour")
    swing_at(tab, 20, 46, 32)
    tab.wait_for_calm()
    keep_picture(tab, "Rush Hour")
    crash_gpu(tab)
    expect_picture(tab, "Rush Hour")
    expect_slip(tab, ["1 of 4", "1 par 3", "0"], 32)

    for column, row in [(103, 34), (20, 46)]:
        click_floor(tab, column, row)
        tab.wait_for_frames(10)
    expect_picture(tab, "Rush Hour")

    swing_at(tab, 103, 34, 36)
    crash_gpu(tab)
    tab.wait_for_calm()
    swing_at(tab, 47, 59, 15)
    tab.wait_for_calm()
    expect_slip(tab, ["4 of 4", "3 par 3", "0"], 15)
    assert tab.run("document.querySelectorAll('.verdict .met').length") == 3

    tab.choose_room("In the Shade")
    expect_picture(tab, "In the Shade")

# The browser restores each canvas in its own time, so any of them may be the last.
with open_cafe(["--window-size=900,600"], FIND_CANVASES) as tab:
    tab.choose_room("In the Shade")
    tab.swing()
    tab.wait_for_calm()
    keep_picture(tab, "In the Shade")
    count = tab.run("pens.size")
    assert count > 1, count
    for index in 2 * list(range(count)):
        tab.run(f"restore([...pens][{index}])")
        tab.wait_for_frames(2)
        expect_picture(tab, "In the Shade")
