#!/usr/bin/env python3
# The picture comes back whole when the browser takes its canvases away and returns them. A page
# test can't do that, so this drives Chromium through its DevTools protocol.
import contextlib
import functools
import http.server
import json
import os
import subprocess
import tempfile
import threading
import time


class QuietHandler(http.server.SimpleHTTPRequestHandler):
    def log_message(self, *_):
        pass


@contextlib.contextmanager
def serve_site():
    handler = functools.partial(QuietHandler, directory=os.environ["SITE"])
    with http.server.ThreadingHTTPServer(("127.0.0.1", 0), handler) as server:
        threading.Thread(target=server.serve_forever, daemon=True).start()
        yield f"http://127.0.0.1:{server.server_port}/"


@contextlib.contextmanager
def start_browser():
    with tempfile.TemporaryDirectory(ignore_cleanup_errors=True) as profile:
        chromium = os.environ.get("CHROME_PATH", "chromium")
        flags = ["--headless", "--hide-scrollbars", "--remote-debugging-pipe"]
        flags.append(f"--user-data-dir={profile}")
        if os.geteuid() == 0:
            flags.append("--no-sandbox")  # Root can't have one.

        # Chromium takes commands on descriptor 3, and answers on 4.
        command = ["sh", "-c", 'exec "$@" 3<&0 4>&1 >/dev/null 2>&1', "sh", chromium, *flags]
        with subprocess.Popen(command, stdin=subprocess.PIPE, stdout=subprocess.PIPE) as process:
            try:
                yield Browser(process)
            finally:
                process.terminate()


class Browser:
    def __init__(self, process):
        self.process, self.last_id, self.unread = process, 0, b""

    def call(self, method, **params):
        return self.send({"method": method, "params": params})

    def send(self, message):
        self.last_id += 1
        self.process.stdin.write(json.dumps({"id": self.last_id, **message}).encode() + b"\0")
        self.process.stdin.flush()
        while True:
            while b"\0" not in self.unread:
                more = self.process.stdout.read1()
                assert more, "Chromium has gone"
                self.unread += more
            text, self.unread = self.unread.split(b"\0", 1)
            reply = json.loads(text)
            if reply.get("id") == self.last_id:
                assert "result" in reply, reply
                return reply["result"]


# Pixels are read from a copy, since reading the tank's own would take it off the graphics process.
HELPERS = """
window.tank = () => document.querySelector("canvas");
window.restored = 0;
addEventListener("contextrestored", () => restored++, true);
window.pens = new Set();
const getContext = HTMLCanvasElement.prototype.getContext;
HTMLCanvasElement.prototype.getContext = function (...options) {
  const pen = getContext.apply(this, options);
  pens.add(pen);
  return pen;
};
window.colorsAt = points => {
  const pen = new OffscreenCanvas(1000, 640).getContext("2d");
  pen.drawImage(tank(), 0, 0, 1000, 640);
  return points.map(([x, y]) => [...pen.getImageData(x, y, 1, 1).data]);
};
"""


# Points are in the picture, which is 1000 by 640.
class Tab:
    def __init__(self, browser, address, width, height, pixel_ratio):
        self.browser = browser
        context = browser.call("Target.createBrowserContext")
        self.target = browser.call("Target.createTarget", url="about:blank", **context)
        self.session = browser.call("Target.attachToTarget", flatten=True, **self.target)
        self.call("Page.enable")
        self.call("Page.addScriptToEvaluateOnNewDocument", source=HELPERS)
        size = {"width": width, "height": height, "deviceScaleFactor": pixel_ratio}
        self.call("Emulation.setDeviceMetricsOverride", mobile=False, **size)
        self.call("Page.navigate", url=address)
        self.wait_until("document.body?.innerText.includes('7 of 7 out')")

    def call(self, method, **params):
        return self.browser.send({"method": method, "params": params, **self.session})

    def run(self, code):
        reply = self.call("Runtime.evaluate", expression=code, returnByValue=True)
        assert "exceptionDetails" not in reply, reply
        return reply["result"].get("value")

    def wait_until(self, code):
        deadline = time.monotonic() + 120
        while not self.run(code):
            assert time.monotonic() < deadline, f"never true: {code}"
            time.sleep(0.05)

    def click(self, x, y):
        box = self.run("tank().getBoundingClientRect().toJSON()")
        scale = box["width"] / 1000
        place = {"x": box["x"] + x * scale, "y": box["y"] + y * scale}
        for kind in ["mousePressed", "mouseReleased"]:
            self.call("Input.dispatchMouseEvent", type=kind, button="left", clickCount=1, **place)

    # All of the colony but its meals, which go on being eaten.
    def colony(self):
        self.wait_until("'colony' in localStorage")
        saved = json.loads(self.run("localStorage.colony"))
        return {**saved, "eels": [{**eel, "meals": None} for eel in saved["eels"]]}

    def close(self):
        self.browser.call("Target.closeTarget", **self.target)


WATER = [(20, 20), (980, 20)]
SAND = [(20, 620), (500, 620), (980, 620), (300, 450), (850, 450)]
TANGO = (500, 515)  # Its burrow.


def expect_whole_picture(tab):
    for point, (red, _, blue, opacity) in zip(WATER, tab.run(f"colorsAt({json.dumps(WATER)})")):
        assert opacity == 255 and blue > red + 40, f"no water at {point}"
    for point, (red, _, blue, opacity) in zip(SAND, tab.run(f"colorsAt({json.dumps(SAND)})")):
        assert opacity == 255 and red > 100 and blue < red + 40, f"no sand at {point}"

    # Tango's orange shows only if the picture is its proper size.
    above = [(TANGO[0], TANGO[1] - 4 * i) for i in range(1, 7)]
    colors = tab.run(f"colorsAt({json.dumps(above)})")
    assert any(red > blue + 110 for red, _, blue, _ in colors), "Tango isn't over its burrow"


def test_a_restart(browser, address):
    tab = Tab(browser, address, 1280, 800, 2)
    before = tab.colony()
    expect_whole_picture(tab)
    browser.call("Browser.crashGpuProcess")
    tab.wait_until("restored > 0")
    time.sleep(1)
    expect_whole_picture(tab)
    assert tab.colony() == before
    tab.click(TANGO[0], TANGO[1] - 20)
    tab.wait_until("document.querySelector('.resident h2').innerText == 'Tango'")
    tab.close()


# The browser returns each canvas in its own time, blank and with its pen reset. This does that to
# every canvas that the page has, one at a time, so it covers any that are added later.
def test_each_canvas_alone(browser, address, *screen):
    tab = Tab(browser, address, *screen)
    for index in range(tab.run("pens.size")):
        tab.run(f"""{{
          const pen = [...pens][{index}];
          pen.reset();
          pen.canvas.dispatchEvent(new Event("contextrestored"));
        }}""")
        time.sleep(1)
        expect_whole_picture(tab)
    tab.close()


with serve_site() as address, start_browser() as browser:
    # In the first of these, the tank is 1000 pixels wide, so a reset pen has the right scale.
    for screen in [(1352, 900, 1), (390, 844, 3), (1280, 800, 2)]:
        test_each_canvas_alone(browser, address, *screen)
    test_a_restart(browser, address)
