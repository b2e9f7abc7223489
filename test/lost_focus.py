#!/usr/bin/env -S python3 -B
"""A pull is called off when the window loses the focus."""
from chromium import open_cafe


def expect_force(tab, force):
    tab.wait_for_frames(2)
    assert tab.force() == force, (tab.force(), force)


with open_cafe() as tab:
    x, y = tab.pixel_of(40, 42)
    tab.mouse("mousePressed", (x, y), buttons=1)
    for pixels, force in [(13, 27), (16, 11), (192, 99), (250, 100)]:
        tab.mouse("mouseMoved", (x - pixels, y), buttons=1)
        expect_force(tab, force)

    tab.run("dispatchEvent(new Event('blur'))")
    expect_force(tab, 27)
    tab.mouse("mouseMoved", (x - 72, y), buttons=1)
    tab.mouse("mouseReleased", (x - 72, y), buttons=0)
    tab.wait_for_a_fall()
    expect_force(tab, 27)
    assert tab.tally()[1] == "0 par 1", tab.tally()
