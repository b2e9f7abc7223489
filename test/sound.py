#!/usr/bin/env -S python3 -B
"""No sound from a round is heard once the next has begun, or while the sound is off."""
from chromium import open_cafe

# Puts a meter in the speakers' place.
LISTEN = """
  Object.defineProperty(AudioContext.prototype, 'destination', {
    get() { return window.meter ??= new AnalyserNode(this, { fftSize: 256 }) },
  })
  window.is_sounding = () => {
    const samples = new Float32Array(256)
    window.meter?.getFloatTimeDomainData(samples)
    return samples.some(it => it != 0)
  }
  setInterval(() => window.has_sounded ||= is_sounding(), 5)
"""

# This listens for longer than any thump lasts. The meter takes a moment to empty.
IS_ANYTHING_HEARD = """(async () => {
  const start = meter.context.currentTime + 0.05
  while (meter.context.currentTime < start + 3.5) {
    if (meter.context.currentTime > start && is_sounding()) return true
    await new Promise(wake => setTimeout(wake, 5))
  }
  return false
})()"""

COUNT_TONES = """
  window.tones = 0
  const start = OscillatorNode.prototype.start
  OscillatorNode.prototype.start = function (...when) { tones += 1; start.apply(this, when) }
"""

MOMENTS = {
    "the thump": "window.meter",
    "the cup's landing": "document.querySelector('.served')",
    "the card": "document.querySelector('.verdict')",
}

with open_cafe() as tab:
    tab.run(LISTEN)
    for name, has_come in MOMENTS.items():
        for _ in range(39 - 27):
            tab.press("w", 87)
        tab.run("window.has_sounded = false")
        tab.press(" ", 32)
        tab.wait_until(has_come)
        tab.press("r", 82)
        assert not tab.run(IS_ANYTHING_HEARD), f"{name} was heard after starting over"

    assert tab.run("has_sounded"), "the last round was silent too"

with open_cafe(prelude=COUNT_TONES) as tab:
    for switch, is_on in [("Turn sound off", False), ("Turn sound on", True)]:
        tab.click(f'[aria-label="{switch}"]')
        if is_on:
            tab.click(".verdict button:first-child")  # This is Try again.
        tab.swing_with(45)
        assert tab.tally() == ["1 of 1", "1 par 1", "1"], tab.tally()
        assert (tab.run("tones") > 0) == is_on, switch
