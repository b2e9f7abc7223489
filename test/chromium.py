"""Opens the built site in Chromium, for what a page test can't ask of a browser."""
import contextlib
import fcntl
import functools
import http.server
import json
import os
import subprocess
import tempfile
import threading
import time


class Tab:
    def __init__(self, commands, replies):
        self.commands, self.replies, self.unread = commands, replies, b""
        self.calls, self.session = 0, {}
        target = self.call("Target.createTarget", url="about:blank")["targetId"]
        self.session = self.call("Target.attachToTarget", targetId=target, flatten=True)

    def call(self, method, **params):
        self.calls += 1
        message = {"id": self.calls, "method": method, "params": params, **self.session}
        os.write(self.commands, json.dumps(message).encode() + b"\0")
        while True:
            while b"\0" not in self.unread:
                more = os.read(self.replies, 65536)
                assert more, "Chromium has gone"
                self.unread += more
            line, self.unread = self.unread.split(b"\0", 1)
            reply = json.loads(line)
            if reply.get("id") == self.calls:
                assert "error" not in reply, reply
                return reply["result"]

    def run(self, script):
        reply = self.call("Runtime.evaluate", expression=script, returnByValue=True, awaitPromise=True)
        assert "exceptionDetails" not in reply, reply
        return reply["result"].get("value")

    def wait_until(self, condition):
        deadline = time.monotonic() + 30
        while not self.run(f"Boolean({condition})"):
            assert time.monotonic() < deadline, f"never became true: {condition}"
            time.sleep(0.02)

    def wait_for_frames(self, count):
        for _ in range(count):
            self.run("new Promise(requestAnimationFrame)")

    def press(self, key, code):
        for kind in ["rawKeyDown", "keyUp"]:
            self.call("Input.dispatchKeyEvent", type=kind, key=key, windowsVirtualKeyCode=code)

    def click(self, selector):
        self.run(f"document.querySelector({json.dumps(selector)}).click()")

    def choose_room(self, name):
        self.click(f'nav button[data-tip="{name}"]')

    def pixel_of(self, column, row):
        """Where a place on the floor is in the window. This has the perspective of camera.stet."""
        box = self.run("floor.getBoundingClientRect().toJSON()")
        scale, unit = 2230 / (360 - row), box["width"] / 1000
        return box["x"] + (500 + (column - 64) * scale) * unit, box["y"] + (220 * scale - 1160) * unit

    def mouse(self, kind, place, button="left", **details):
        self.call("Input.dispatchMouseEvent", type=kind, x=place[0], y=place[1], button=button,
                  clickCount=1, **details)

    def tally(self):
        """The cups served, the thumps and the sips spilled."""
        return self.run("[...document.querySelectorAll('.tally dd')].map(it => it.textContent)")

    def force(self):
        return int(self.run("document.querySelector('.force b').textContent"))

    def set_force(self, force):
        self.run(f"force.value = {force}; force.dispatchEvent(new Event('input', {{ bubbles: true }}))")

    def swing(self):
        self.click(".swing")
        self.wait_for_landing()

    def wait_for_a_fall(self):
        """Any weight that has been swung will have landed by the time that this returns."""
        self.wait_for_frames(2)
        self.wait_until("!document.querySelector('.stage [role=status]').textContent.includes('Stand')")

    def wait_for_landing(self):
        self.wait_until("document.querySelector('.stage [role=status]').textContent.includes('hurry')")

    def wait_for_calm(self):
        self.wait_until("!document.querySelector('.stage [role=status]').textContent.includes('hurry')")

    def swing_with(self, force):
        self.set_force(force)
        self.swing()
        self.wait_for_calm()

    def photograph(self):
        """Gives the page's scripts `pixels_of(element)`, for what the screen shows now."""
        self.run(READ_PHOTO % self.call("Page.captureScreenshot", optimizeForSpeed=True)["data"])


READ_PHOTO = """(async () => {
  const photo = await createImageBitmap(new Blob([Uint8Array.from(atob('%s'), it => it.charCodeAt(0))]))
  const pen = new OffscreenCanvas(photo.width, photo.height).getContext('2d', { willReadFrequently: true })
  pen.drawImage(photo, 0, 0)
  window.pixels_of = element => {
    const { x, y, width, height } = element.getBoundingClientRect()
    return pen.getImageData(...[x, y, width, height].map(it => Math.round(it * devicePixelRatio)))
  }
})()"""


class QuietFiles(http.server.SimpleHTTPRequestHandler):
    def log_message(self, *_):
        pass


@contextlib.contextmanager
def open_cafe(flags=(), prelude=""):
    """`prelude` is a script to run before the page's own."""
    files = functools.partial(QuietFiles, directory=os.environ["SITE"])
    server = http.server.ThreadingHTTPServer(("127.0.0.1", 0), files)
    threading.Thread(target=server.serve_forever, daemon=True).start()
    (its_commands, commands), (replies, its_replies) = os.pipe(), os.pipe()

    # Chromium reads commands from descriptor 3, and replies on 4.
    def connect():
        ends = [fcntl.fcntl(end, fcntl.F_DUPFD, 10) for end in (its_commands, its_replies)]
        os.dup2(ends[0], 3)
        os.dup2(ends[1], 4)

    with tempfile.TemporaryDirectory(ignore_cleanup_errors=True) as profile:
        browser = subprocess.Popen(
            [os.environ.get("CHROME_PATH", "chromium"), "--headless", "--no-sandbox",
             "--remote-debugging-pipe", "--window-size=1280,900", f"--user-data-dir={profile}", *flags],
            preexec_fn=connect, close_fds=False, stdout=subprocess.DEVNULL, stderr=subprocess.DEVNULL)
        os.close(its_commands)
        os.close(its_replies)
        try:
            tab = Tab(commands, replies)
            tab.call("Page.enable")
            tab.call("Page.addScriptToEvaluateOnNewDocument", source=prelude)
            tab.call("Page.navigate", url=f"http://127.0.0.1:{server.server_port}/")
            tab.wait_until("document.querySelector('.swing:enabled')")
            yield tab
        finally:
            browser.terminate()
            browser.wait()
