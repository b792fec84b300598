"""Drives the built page in Chromium, for what a page test can't do to a browser.

As in a page test, the page's clock only moves when a script plays some frames, and random numbers
are the same on every run. So a slow machine gets the same race.
"""
import contextlib
import fcntl
import functools
import http.server
import json
import os
import shutil
import signal
import subprocess
import sys
import tempfile
import threading
import time

# The longest that a script may take, so that a browser that hangs can't hang the tests.
TIME_LIMIT = 900

BEFORE_THE_PAGE = """
let now = 0, waiting = [], seed = 1
performance.now = () => now
Object.defineProperty(Event.prototype, "timeStamp", { get: () => now })
requestAnimationFrame = callback => waiting.push(callback)
Math.random = () => (seed = seed * 48271 % 2147483647) / 2147483647
crypto.getRandomValues = array => (array.forEach((_, i) => array[i] = Math.random() * 2 ** 32), array)

window.playFrames = async count => {
  for (let frame = 0; frame < count; frame++) {
    now += 250
    for (const callback of waiting.splice(0)) callback(now)
    await new Promise(resolve => setTimeout(resolve))
  }
}
"""

READ_PIXELS = """async png => {
  const bitmap = await createImageBitmap(new Blob([Uint8Array.from(atob(png), c => c.charCodeAt(0))]))
  const pen = new OffscreenCanvas(bitmap.width, bitmap.height).getContext("2d", { willReadFrequently: true })
  pen.drawImage(bitmap, 0, 0)
  return Array.from(pen.getImageData(0, 0, bitmap.width, bitmap.height).data)
}"""


class Tab:
    def __init__(self, commands, replies, address):
        self.address = address
        self.commands, self.replies, self.unread, self.count = commands, replies, b"", 0
        target = self.tell_browser("Target.createTarget", url="about:blank")
        self.session = self.tell_browser("Target.attachToTarget", flatten=True, **target)

    def tell_browser(self, method, session=None, **params):
        self.count += 1
        message = {"id": self.count, "method": method, "params": params, **(session or {})}
        self.commands.write(json.dumps(message).encode() + b"\0")
        self.commands.flush()
        while True:
            while b"\0" not in self.unread:
                received = self.replies.read1(1 << 20)
                assert received, "Chromium has gone"
                self.unread += received

            text, self.unread = self.unread.split(b"\0", 1)
            reply = json.loads(text)
            if reply.get("id") == self.count:
                assert "error" not in reply, reply
                return reply["result"]

    def tell(self, method, **params):
        return self.tell_browser(method, self.session, **params)

    def run(self, script):
        reply = self.tell("Runtime.evaluate", expression=script, awaitPromise=True, returnByValue=True)
        assert "exceptionDetails" not in reply, reply
        return reply["result"].get("value")

    def wait_until(self, condition):
        """Waits in real time, and plays no frames."""
        while not self.run(f"Boolean({condition})"):
            time.sleep(0.05)

    def load(self, width, height):
        self.resize(width, height)
        self.run("window.playFrames = undefined")
        self.tell("Page.navigate", url=self.address)
        self.wait_until("window.playFrames && document.querySelector('canvas')")
        self.play(0.5)

    def play(self, seconds):
        self.run(f"playFrames({round(4 * seconds)})")

    def resize(self, width, height):
        self.tell("Emulation.setDeviceMetricsOverride", width=width, height=height, deviceScaleFactor=1, mobile=False)

    def click(self, label):
        self.run(f"""[...document.querySelectorAll("button")]
            .find(button => (button.ariaLabel ?? button.textContent) == {json.dumps(label)}).click()""")

    def key_down(self, code):
        self.tell("Input.dispatchKeyEvent", type="keyDown", code=code)

    def texts(self, selector):
        return self.run(f"[...document.querySelectorAll({json.dumps(selector)})].map(it => it.textContent)")

    def box(self, selector):
        return self.run(f"""(({{ x, y, width, height }}) => ({{ x, y, width, height }}))(
            document.querySelector({json.dumps(selector)}).getBoundingClientRect())""")

    def pixels(self, x, y, width, height):
        """The red, green and blue of each pixel in a part of the window, as a player sees it."""
        clip = {"x": x, "y": y, "width": width, "height": height, "scale": 1}
        png = self.tell("Page.captureScreenshot", clip=clip)["data"]
        channels = self.run(f"({READ_PIXELS})('{png}')")
        return [tuple(channels[at:at + 3]) for at in range(0, len(channels), 4)]


class Site(http.server.SimpleHTTPRequestHandler):
    def log_message(self, *_):
        pass


@contextlib.contextmanager
def open_tab(flags=(), before_the_page=""):
    program = os.environ.get("CHROME_PATH") or os.environ.get("CHROME") or shutil.which("chromium")
    assert program, "this needs Chromium, on the PATH or in CHROME_PATH"
    signal.signal(signal.SIGALRM, lambda *_: sys.exit("Chromium took too long"))
    signal.alarm(TIME_LIMIT)

    server = http.server.ThreadingHTTPServer(("127.0.0.1", 0), functools.partial(Site, directory=os.environ["SITE"]))
    threading.Thread(target=server.serve_forever, daemon=True).start()

    # Chromium reads commands from its file 3, and writes replies to its file 4.
    (its_input, commands), (replies, its_output) = os.pipe(), os.pipe()

    def connect_pipes():
        copies = [fcntl.fcntl(end, fcntl.F_DUPFD, 10) for end in (its_input, its_output)]
        for number, end in enumerate(copies, 3):
            os.dup2(end, number)

    with tempfile.TemporaryDirectory(ignore_cleanup_errors=True) as profile:
        # Root can't have Chromium's sandbox.
        sandbox = ["--no-sandbox"] if os.geteuid() == 0 else []
        browser = subprocess.Popen(
            [program, "--headless", "--remote-debugging-pipe", f"--user-data-dir={profile}", *sandbox, *flags],
            preexec_fn=connect_pipes, close_fds=False, start_new_session=True,
            stdout=subprocess.DEVNULL, stderr=subprocess.DEVNULL,
        )
        os.close(its_input)
        os.close(its_output)
        try:
            tab = Tab(open(commands, "wb"), open(replies, "rb"), f"http://127.0.0.1:{server.server_port}/")
            tab.tell("Page.enable")
            tab.tell("Page.addScriptToEvaluateOnNewDocument", source=f"{{{BEFORE_THE_PAGE}}}{{{before_the_page}}}")
            yield tab
        finally:
            os.killpg(browser.pid, signal.SIGKILL)
            browser.wait()
            server.shutdown()
