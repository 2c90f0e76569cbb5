"""Serves the built site, starts Chromium, and clicks and waits, for the scripts beside this."""
import functools
import http.server
import json
import os
import shutil
import subprocess
import tempfile
import threading
import time

# A column is its grid's panel, and its number there.
RISK, CHANCE, COST, CUT = (("risks", number) for number in (1, 2, 3, 11))
CAUSE_CHANCE = ("causes", 2)


def cell(row, column):
    panel, number = column
    return f'.{panel} tr[aria-rowindex="{row + 1}"] > :nth-child({number})'


def sort_button(column):
    panel, number = column
    return f".{panel} th:nth-child({number}) button"


def expect(read, expected, seconds=20):
    """Waits until `read` gives what's expected, and returns how many seconds that took."""
    start = time.monotonic()
    while True:
        found, waited = read(), time.monotonic() - start
        assert waited < seconds, f"after {waited:.0f} s there was {found}, waiting for {expected}"
        if found == expected:
            return waited
        time.sleep(0.02)


class Browser:
    """Speaks the DevTools protocol, which Chromium reads from descriptor 3 and writes to 4."""

    def __init__(self, chromium, profile):
        flags = ["--headless", "--remote-debugging-pipe", f"--user-data-dir={profile}"]
        if os.environ.get("STET_NO_BROWSER_SANDBOX"):
            flags.append("--no-sandbox")  # As for the Chromium that Stet's own tests start.
        self.process = subprocess.Popen(
            ["sh", "-c", 'exec "$@" 3<&0 4>&1 </dev/null >/dev/null 2>&1', "sh", chromium, *flags],
            stdin=subprocess.PIPE,
            stdout=subprocess.PIPE,
        )
        self.last_id = 0

    def __enter__(self):
        return self

    def __exit__(self, *_):
        self.process.terminate()
        self.process.wait()

    def call(self, method, session={}, **params):
        self.last_id += 1
        request = {"id": self.last_id, "method": method, "params": params, **session}
        self.process.stdin.write(json.dumps(request).encode() + b"\0")
        self.process.stdin.flush()
        while True:
            reply = json.loads(b"".join(iter(lambda: self.process.stdout.read(1) or b"\0", b"\0")))
            if reply.get("id") == self.last_id:
                return reply["result"]


class Tab:
    def __init__(self, browser):
        self.browser = browser
        self.target = browser.call("Target.createTarget", url="about:blank")
        self.session = browser.call("Target.attachToTarget", flatten=True, **self.target)
        self.call("Page.enable")

    def call(self, method, **params):
        return self.browser.call(method, self.session, **params)

    def run(self, script):
        answer = self.call("Runtime.evaluate", expression=script, returnByValue=True)
        assert "exceptionDetails" not in answer, answer
        return answer["result"].get("value")

    def texts(self, selector):
        return self.run(f"[...document.querySelectorAll('{selector}')].map(it => it.textContent)")

    def expect(self, selector, *texts):
        expect(lambda: self.texts(selector), list(texts))

    def settle(self):
        drawn = "new Promise(done => requestAnimationFrame(() => requestAnimationFrame(done)))"
        self.call("Runtime.evaluate", expression=drawn, awaitPromise=True)

    def click(self, selector, at_once=False):
        """Presses the mouse on the first element that matches, and lets the page draw.

        That takes a few frames, so a step that races the page's work sends just the click, at once.
        """
        find = f"document.querySelector('{selector}')"
        if at_once:
            return self.run(f"{find}.click()")
        self.run(f"{find}.scrollIntoView({{block: 'center', inline: 'center'}})")
        box = self.run(f"{find}.getBoundingClientRect().toJSON()")
        point = {"x": box["x"] + box["width"] / 2, "y": box["y"] + box["height"] / 2}
        for kind in ("mousePressed", "mouseReleased"):
            self.call("Input.dispatchMouseEvent", type=kind, button="left", clickCount=1, **point)
        self.settle()


class QuietHandler(http.server.SimpleHTTPRequestHandler):
    def log_message(self, *_):
        pass


def run(check):
    """Calls `check` with the browser and the site's address."""
    chromium = os.environ.get("CHROME_PATH") or shutil.which("chromium")
    if not chromium:
        with open(os.environ["SKIP_FILE"], "w") as file:
            file.write("Chromium isn't installed.")
        return

    handler = functools.partial(QuietHandler, directory=os.environ["SITE"])
    server = http.server.ThreadingHTTPServer(("127.0.0.1", 0), handler)
    threading.Thread(target=server.serve_forever, daemon=True).start()

    with tempfile.TemporaryDirectory(ignore_cleanup_errors=True) as profile:
        with Browser(chromium, profile) as browser:
            check(browser, f"http://127.0.0.1:{server.server_port}/")
