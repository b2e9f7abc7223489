#!/usr/bin/env -S python3 -B
"""In high contrast, the screen shows the true stars and sips, and the legend has its colors."""
import json

from chromium import open_cafe

# Ink is what stands out from the corner of a shape's box. A solid shape has it in the middle too.
SHAPES = """[...document.querySelectorAll('%s')].map(element => {
  const { data, width, height } = pixels_of(element)
  const is_ink = at => [0, 1, 2].some(part => Math.abs(data[at * 4 + part] - data[part]) > 128)
  const ink = [...Array(width * height).keys()].filter(is_ink)
  if (ink.length < width * height / 20) return '?'
  const middle = of => Math.round(ink.reduce((sum, at) => sum + of(at), 0) / ink.length)
  return is_ink(middle(at => Math.floor(at / width)) * width + middle(at => at %% width)) ? '●' : '○'
}).join('')"""

# Each swatch's color beside its word, and whether the word stands out from that.
LEGEND = """[...document.querySelectorAll('.legend span')].map(element => {
  const { data, width, height } = pixels_of(element)
  const color = [...data.slice((Math.floor(height / 2) * width + 6) * 4).slice(0, 3)]
  const middle_row = data.slice(Math.floor(height / 2) * width * 4).slice(24, width * 4 - 24)
  return [color, middle_row.some((part, at) => at % 4 == 1 && Math.abs(part - color[1]) > 128)]
})"""
SHADES = [[0x43, 0x37, 0x4a], [0xb0, 0x53, 0x7d], [0x64, 0xa3, 0xa9], [0xe9, 0xc4, 0x68]]

ROOM_COLORS = """[...document.querySelectorAll('nav button')].map(element => {
  const { data, width, height } = pixels_of(element)
  return data.slice((Math.floor(height / 2) * width + 8) * 4).slice(0, 3).join()
})"""

ROOM_STARS, CARD_STARS, SIPS = "nav small span", ".verdict .star", ".sips span"


def expect_shapes(tab, expected):
    tab.wait_for_frames(2)
    tab.run("Promise.all(document.getAnimations().map(it => it.finished))")
    tab.photograph()
    seen = {selector: tab.run(SHAPES % selector) for selector in expected}
    assert seen == expected, seen


def reload(tab):
    tab.run("window.is_stale = true")
    tab.call("Page.reload")
    tab.wait_until("!window.is_stale && document.querySelector('.swing:enabled')")


def row(solid, size):
    return "●" * solid + "○" * (size - solid)


# Every score is seen in the room that's being played and in others.
def check_every_score(tab):
    names = tab.run("[...document.querySelectorAll('nav button')].map(it => it.dataset.tip)")
    scores = [index % 4 for index in range(len(names))]
    tab.run(f"localStorage.scores = {json.dumps(json.dumps({'best': dict(zip(names, scores))}))}")
    reload(tab)
    for room in [4, 3, 2, 1]:
        tab.choose_room(names[room - 1])
        expect_shapes(tab, {ROOM_STARS: "".join(row(score, 3) for score in scores)})
        marked = tab.run(ROOM_COLORS)
        assert marked.count(marked[room - 1]) == 1, f"room {room} looks like another"


# These rounds of First Order leave a cup full, short or dry, and meet or miss each goal.
def check_every_ending(tab):
    for forces, stars, sips in [([39], "●●●", 5), ([10, 45], "●○○", 4), ([100], "", 0)]:
        tab.press("r", 82)
        for force in forces:
            tab.swing_with(force)
        expect_shapes(tab, {CARD_STARS: stars, SIPS: row(sips, 5)})


for scheme in ["light", "dark"]:
    with open_cafe() as tab:
        tab.call("Emulation.setDeviceMetricsOverride", width=1000, height=760, deviceScaleFactor=2,
                 mobile=False)
        tab.call("Emulation.setEmulatedMedia", features=[
            {"name": "forced-colors", "value": "active"},
            {"name": "prefers-color-scheme", "value": scheme},
        ])

        tab.swing_with(45)
        expect_shapes(tab, {CARD_STARS: "●●○", SIPS: "●●●●○"})
        tab.choose_room("Tea for Two")
        reload(tab)
        expect_shapes(tab, {ROOM_STARS: "●●○" + "○○○" * 13})
        assert tab.run(LEGEND) == [[shade, True] for shade in SHADES], tab.run(LEGEND)

        check_every_score(tab)
        check_every_ending(tab)
