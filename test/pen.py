#!/usr/bin/env -S python3 -B
"""A pen's pull sets a weight without a swing, and takes Space back from a gap's button."""
from chromium import open_cafe

PAIR = "[...document.querySelectorAll('.weights button, .gap b')].map(it => it.textContent)"
AIMED = ["left 28 at (20, 20)", "right 50 at (102, 22)", "left first by 1"]

with open_cafe() as tab:
    tab.choose_room("Heave Together")
    tab.wait_until("document.querySelector('.gap button')")
    tab.run("document.querySelector('[aria-label=\"A tick toward left first\"]').focus()")
    tab.press(" ", 32)

    x, y = tab.pixel_of(20, 20)
    tab.mouse("mousePressed", (x, y), pointerType="pen", buttons=1)
    tab.mouse("mouseMoved", (x, y + 50), pointerType="pen", buttons=1)
    tab.mouse("mouseReleased", (x, y + 50), pointerType="pen", buttons=0)
    tab.wait_for_a_fall()
    assert (tab.run(PAIR), tab.tally()[1]) == (AIMED, "0 par 1"), (tab.run(PAIR), tab.tally())

    tab.press(" ", 32)
    tab.wait_for_landing()
    assert (tab.run(PAIR), tab.tally()[1]) == (AIMED, "1 par 1"), (tab.run(PAIR), tab.tally())
