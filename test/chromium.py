"""Plays the built site in Chromium through DevTools, for what a page test has no step for."""
import contextlib
import functools
import http.server
import json
import math
import os
import shutil
import subprocess
import tempfile
import threading
import time

BUTTONS = {"left": 1, "right": 2, "middle": 4}
MODIFIERS = {None: 0, "ctrl": 2, "meta": 4}


class Files(http.server.SimpleHTTPRequestHandler):
    def log_message(self, *_):
        pass


@contextlib.contextmanager
def launch(*flags):
    files = functools.partial(Files, directory=os.environ["SITE"])
    server = http.server.ThreadingHTTPServer(("127.0.0.1", 0), files)
    threading.Thread(target=server.serve_forever, daemon=True).start()
    program = os.environ.get("CHROME") or os.environ.get("CHROME_PATH") or shutil.which("chromium")
    with tempfile.TemporaryDirectory(ignore_cleanup_errors=True) as profile:
        command = [program, "--headless", "--remote-debugging-pipe", f"--user-data-dir={profile}"]
        if os.geteuid() == 0:
            command.append("--no-sandbox")  # Chromium has no sandbox for root.

        # DevTools listens on descriptor 3, and answers on 4.
        process = subprocess.Popen(
            ["sh", "-c", 'exec "$@" 3<&0 4>&1 </dev/null >/dev/null 2>&1', "sh", *command, *flags],
            stdin=subprocess.PIPE,
            stdout=subprocess.PIPE,
        )
        watchdog = threading.Timer(300, process.kill)
        watchdog.start()
        try:
            yield Browser(process, f"http://127.0.0.1:{server.server_port}/")
        finally:
            process.terminate()
            process.wait()
            watchdog.cancel()


def wait_until(condition, what):
    deadline = time.monotonic() + 60
    while not condition():
        assert time.monotonic() < deadline, f"gave up waiting until {what}"
        time.sleep(0.05)


def expect(seen, wanted, what):
    assert seen == wanted, f"{what}: wanted {wanted}, but saw {seen}"


class Browser:
    def __init__(self, process, address):
        self.process, self.address, self.sent, self.unread = process, address, 0, b""

    def send(self, method, session=None, **params):
        self.sent += 1
        message = {"id": self.sent, "method": method, "params": params}
        if session:
            message["sessionId"] = session
        self.process.stdin.write(json.dumps(message).encode() + b"\0")
        self.process.stdin.flush()
        while (reply := self.receive()).get("id") != self.sent:
            pass
        assert "error" not in reply, reply
        return reply["result"]

    def receive(self):
        while b"\0" not in self.unread:
            more = self.process.stdout.read1()
            assert more, "Chromium has gone"
            self.unread += more
        message, self.unread = self.unread.split(b"\0", 1)
        return json.loads(message)


class Player:
    """A new game at 1280 by 800, paused, with the shrine in the middle."""

    def __init__(self, browser):
        self.browser, self.mouse, self.held = browser, {"x": 0, "y": 0}, set()
        self.context = browser.send("Target.createBrowserContext")
        tab = browser.send("Target.createTarget", url="about:blank", **self.context)
        self.session = browser.send("Target.attachToTarget", flatten=True, **tab)["sessionId"]
        screen = {"width": 1280, "height": 800, "deviceScaleFactor": 1, "mobile": False}
        self.send("Emulation.setDeviceMetricsOverride", **screen)

        # This makes a glide end at once.
        reduced = {"name": "prefers-reduced-motion", "value": "reduce"}
        self.send("Emulation.setEmulatedMedia", features=[reduced])
        self.send("Page.navigate", url=browser.address)
        wait_until(lambda: self.ask("!!document.querySelector('.sign')"), "the page loaded")
        self.type("ph")
        self.disk = self.ask("land.getBoundingClientRect().toJSON()")

    def __enter__(self):
        return self

    def __exit__(self, *_):
        self.browser.send("Target.disposeBrowserContext", **self.context)

    def send(self, method, **params):
        return self.browser.send(method, self.session, **params)

    def ask(self, script):
        options = {"returnByValue": True, "awaitPromise": True}
        reply = self.send("Runtime.evaluate", expression=script, **options)
        assert "exceptionDetails" not in reply, reply
        return reply["result"].get("value")

    def next_frame(self):
        self.ask("new Promise(done => requestAnimationFrame(() => setTimeout(done)))")

    def type(self, keys, holding=None):
        modifiers = MODIFIERS[holding]
        for key in keys:
            for kind in ["keyDown", "keyUp"]:
                self.send("Input.dispatchKeyEvent", type=kind, key=key, modifiers=modifiers)

    def undo(self):
        self.type("z", holding="ctrl")

    def report_mouse(self, kind, button, **more):
        buttons = sum(BUTTONS[held] for held in self.held)
        event = {"type": kind, "button": button, "buttons": buttons, **self.mouse, **more}
        self.send("Input.dispatchMouseEvent", **event)

    def point(self, radius, degrees):
        """Moves the mouse to this part of the disk's radius, counterclockwise from the right."""
        half, angle = self.disk["width"] / 2, math.radians(degrees)
        self.mouse = {
            "x": self.disk["x"] + half * (1 + radius * math.cos(angle)),
            "y": self.disk["y"] + half * (1 - radius * math.sin(angle)),
        }
        self.report_mouse("mouseMoved", min(self.held, key=BUTTONS.get, default="none"))

    def press(self, button):
        self.held.add(button)
        self.report_mouse("mousePressed", button, clickCount=1)

    def release(self, button, is_heard=True):
        self.held.remove(button)
        if is_heard:
            self.report_mouse("mouseReleased", button, clickCount=1)

    def turn_wheel(self, holding=None):
        self.report_mouse("mouseWheel", "none", deltaX=0, deltaY=100, modifiers=MODIFIERS[holding])

    def visit_another_tab(self, meanwhile=lambda: None):
        other = self.browser.send("Target.createTarget", url="about:blank", **self.context)
        wait_until(lambda: self.ask("document.hidden"), "the tab was hidden")
        meanwhile()
        self.send("Page.bringToFront")
        self.browser.send("Target.closeTarget", **other)
        wait_until(lambda: not self.ask("document.hidden"), "the tab came back")

    def saved(self):
        return self.ask("localStorage.getItem('paddies')")

    def pieces(self):
        return json.loads(self.saved())["estate"]["layout"]["pieces"]

    def rice(self):
        self.next_frame()
        return int(self.ask("rice.textContent"))

    def view(self):
        """Where the signs are, which turn with any move of the land."""
        self.next_frame()
        signs = "[...document.querySelectorAll('.sign')]"
        boxes = self.ask(f"{signs}.map(sign => sign.getBoundingClientRect().toJSON())")
        return sorted((round(box["x"], 1), round(box["y"], 1)) for box in boxes)
