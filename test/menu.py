#!/usr/bin/env -S python3 -B
"""The browser's menu stays shut while the pointer is held down on the floor."""
import itertools

from chromium import open_cafe

LEFT, RIGHT = 1, 2


def right_click(tab, place, held):
    tab.mouse("mousePressed", place, "right", buttons=held | RIGHT)
    tab.mouse("mouseReleased", place, "right", buttons=held)


def menu_opens(tab, ask):
    tab.run("window.request = null; addEventListener('contextmenu', it => request = it, true)")
    ask()
    tab.wait_until("request")
    return not tab.run("request.defaultPrevented")


def pull(tab, across):
    """Presses at (40, 42), and returns where the pointer is after pulling that far to the left."""
    start = tab.pixel_of(40, 42)
    end = (start[0] - across, start[1])
    tab.mouse("mousePressed", start, "left", buttons=LEFT)
    tab.mouse("mouseMoved", end, "left", buttons=LEFT)
    return end


def expect_tally(tab, served, thumps):
    tab.wait_until("document.querySelector('.verdict')")
    assert tab.tally()[:2] == [served, thumps], tab.tally()


with open_cafe() as tab:
    place = pull(tab, 72)
    assert not menu_opens(tab, lambda: right_click(tab, place, LEFT)), "it opened during a pull"
    tab.mouse("mouseReleased", place, "left", buttons=0)
    expect_tally(tab, "1 of 1", "1 par 1")
    assert menu_opens(tab, lambda: right_click(tab, place, 0)), "it stayed shut after the pull"

# A pull may leave the picture, the focus may move, and a key may call the pull off.
with open_cafe() as tab:
    keys = [None, ("Tab", 9), ("Escape", 27), ("r", 82)]
    for across, key, is_by_key in itertools.product([0, 72, 315], keys, [False, True]):
        place = pull(tab, across)
        if key:
            tab.press(*key)
        ask = lambda: tab.press("ContextMenu", 93) if is_by_key else right_click(tab, place, LEFT)
        assert not menu_opens(tab, ask), f"it opened with {(across, key, is_by_key)}"
        tab.mouse("mouseReleased", place, "left", buttons=0)
        tab.press("r", 82)
