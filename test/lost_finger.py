#!/usr/bin/env -S python3 -B
"""A finger whose lifting the page never hears of doesn't make a pinch of the next pull."""
from chromium import open_cafe


def touch(tab, kind, *places):
    tab.call("Input.dispatchTouchEvent", type=kind, touchPoints=[{"x": x, "y": y} for x, y in places])


with open_cafe() as tab:
    x, y = tab.pixel_of(40, 42)
    tab.run("addEventListener('pointerup', it => it.stopPropagation(), { capture: true, once: true })")
    touch(tab, "touchStart", (x, y))
    touch(tab, "touchEnd")
    tab.run("dispatchEvent(new Event('blur'))")

    touch(tab, "touchStart", (x, y))
    touch(tab, "touchMove", (x, y + 72))
    touch(tab, "touchEnd")
    tab.wait_until("document.querySelectorAll('.verdict .met').length == 3")
