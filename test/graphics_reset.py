#!/usr/bin/env python3
"""Has Chromium lose and restore its graphics under the built page, as a driver's crash would.

A page test can't do that, so this drives Chromium through its DevTools pipe.
"""
import functools
import http.server
import json
import os
import shutil
import subprocess
import sys
import tempfile
import threading
import time

# Only a canvas that's on a GPU can be lost, so one is emulated.
FLAGS = [
    "--headless", "--remote-debugging-pipe", "--no-first-run", "--disable-background-networking",
    "--enable-gpu", "--use-angle=swiftshader", "--enable-unsafe-swiftshader",
    "--ignore-gpu-blocklist", "--enable-gpu-rasterization", "--disable-gpu-process-crash-limit",
]

HELPERS = """
  canvas = document.querySelector("canvas")
  button = name => [...document.querySelectorAll("button")].find(b => b.innerText.trim() == name)
  sleep = ms => new Promise(done => setTimeout(done, ms))
  restorings = 0
  canvas.addEventListener("contextrestored", () => restorings++)

  // This reads a copy, since a canvas that's read from is taken off the GPU.
  picture = (fromRow = 0) => {
    const { width, height } = canvas
    const pen = new OffscreenCanvas(width, height).getContext("2d", { willReadFrequently: true })
    pen.drawImage(canvas, 0, 0)
    const top = fromRow * height / 160
    return pen.getImageData(0, top, width, height - top).data
  }

  // The part of two pictures that differs by more than rounding.
  change = (a, b) => a.filter((level, i) => Math.abs(level - b[i]) > 2).length / a.length
"""


class Site(http.server.SimpleHTTPRequestHandler):
    def log_message(self, *_):
        pass


class Browser:
    def __init__(self, program, profile):
        (commands, to_browser), (from_browser, replies) = os.pipe(), os.pipe()
        unboxed = ["--no-sandbox"] if os.environ.get("STET_NO_BROWSER_SANDBOX") else []
        self.process = subprocess.Popen(
            ["bash", "-c", 'exec "$@" 3<&0 4>&1 </dev/null >/dev/null', "-", program,
             *FLAGS, *unboxed, f"--user-data-dir={profile}"],
            stdin=commands, stdout=replies, stderr=subprocess.DEVNULL)
        os.close(commands)
        os.close(replies)
        self.commands, self.replies = os.fdopen(to_browser, "wb"), os.fdopen(from_browser, "rb")
        self.calls, self.tab = 0, None

    def call(self, method, **params):
        self.calls += 1
        message = {"id": self.calls, "method": method, "params": params}
        if not method.startswith(("Browser.", "Target.")):
            message["sessionId"] = self.tab
        self.commands.write(json.dumps(message).encode() + b"\0")
        self.commands.flush()
        while True:
            text = b"".join(iter(lambda: self.replies.read(1) or b"\0", b"\0"))
            reply = json.loads(text)
            if reply.get("id") == self.calls:
                assert "result" in reply, reply
                return reply["result"]

    def run(self, script):
        reply = self.call(
            "Runtime.evaluate", expression=script, awaitPromise=True, returnByValue=True)
        assert "exceptionDetails" not in reply, reply
        return reply["result"].get("value")

    def wait_for(self, condition, seconds=60):
        deadline = time.monotonic() + seconds
        while not self.run(condition):
            assert time.monotonic() < deadline, f"it never came true that {condition}"
            time.sleep(0.1)

    def open(self, address):
        target = self.call("Target.createTarget", url="about:blank")["targetId"]
        self.tab = self.call("Target.attachToTarget", targetId=target, flatten=True)["sessionId"]
        self.call("Emulation.setDeviceMetricsOverride",
                  width=390, height=844, deviceScaleFactor=1, mobile=False)
        self.call("Page.navigate", url=address)
        self.wait_for("document.querySelectorAll('.gauges li').length == 3")
        self.run(HELPERS)

    def reset_graphics(self):
        """Returns 2 seconds after the canvas is restored."""
        before = self.run("restorings")
        self.call("Browser.crashGpuProcess")
        self.wait_for(f"restorings > {before}")
        self.run("sleep(2000)")


def check(browser):
    browser.run("sleep(1000).then(() => button('Pause').click()).then(() => sleep(1000))")
    browser.run("void (paused = picture())")
    for _ in range(2):
        browser.reset_graphics()
        changed = browser.run("change(paused, picture())")
        assert changed == 0, f"{changed:.0%} of the paused picture has changed"
        assert browser.run("!!button('Play')"), "the spring is no longer paused"

    # These rows are bedrock, but for the three cracks, which take up about a fifth.
    browser.run("rock = picture(148), button('Play').click(), sleep(1000)")
    browser.reset_graphics()
    changed = browser.run("change(rock, picture(148))")
    assert changed < 0.25, f"{changed:.0%} of the bedrock has changed"
    browser.run("void (playing = picture())")
    browser.wait_for("change(playing, picture()) > 0.01")


def main():
    names = [os.environ.get("CHROME"), os.environ.get("CHROME_PATH"), "chromium", "google-chrome"]
    program = next(filter(None, map(shutil.which, filter(None, names))), None)
    if not program:
        sys.exit("this test needs Chromium")

    site = functools.partial(Site, directory=os.environ["SITE"])
    server = http.server.ThreadingHTTPServer(("127.0.0.1", 0), site)
    threading.Thread(target=server.serve_forever, daemon=True).start()
    with tempfile.TemporaryDirectory(ignore_cleanup_errors=True) as profile:
        browser = Browser(program, profile)
        try:
            browser.open(f"http://127.0.0.1:{server.server_port}/")
            check(browser)
        finally:
            browser.process.terminate()
            browser.process.wait()


main()
