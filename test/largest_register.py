#!/usr/bin/env python3
"""Opens the largest register in the built site, in Chromium.

A page test runs a worker's job on the page's own thread. Only here do the figures come from a real
worker, with a change that overtakes it in real time. It's also where a paste comes from the real
clipboard.
"""
import functools
import http.server
import json
import os
import shutil
import subprocess
import tempfile
import threading
import time
from fractions import Fraction
from math import comb

RISKS, COST = 200, 5000
EMPTY_REGISTER, NEWEST_KEPT = 0, 2  # Their places in the New menu.

READ_FIGURES = """[
  document.querySelector('.outlook:not([aria-busy=true]) .reserve'),
  document.querySelector('.risks tr[aria-rowindex="2"] .cut'),
].map(element => element?.textContent ?? null)"""


def register():
    """Each risk is a coin toss, and a precaution does away with the first."""
    risks = [{"id": id, "chance": 500, "cost": COST} for id in range(RISKS)]
    risks[0]["precaution"] = {"price": 1, "cost_after": 0}
    return {"risks": risks}


def reserve(tosses, percent):
    ways = 0
    for heads in range(tosses + 1):
        ways += comb(tosses, heads)
        if Fraction(ways, 2**tosses) >= Fraction(percent, 100):
            return heads * COST


def figures(is_taken, percent):
    with_it, without_it = reserve(RISKS - 1, percent), reserve(RISKS, percent)
    cut = without_it - with_it
    return [f"{with_it if is_taken else without_it:,}k", f"{cut:,}k" if cut else "none"]


class Tab:
    """Speaks the DevTools protocol, which Chromium reads from descriptor 3 and writes to 4."""

    def __init__(self, chromium, profile):
        flags = ["--headless", "--remote-debugging-pipe", f"--user-data-dir={profile}"]
        if os.environ.get("STET_NO_BROWSER_SANDBOX"):
            flags.append("--no-sandbox")  # As for the Chromium that Stet's own tests start.
        self.process = subprocess.Popen(
            ["sh", "-c", 'exec "$@" 3<&0 4>&1 </dev/null >/dev/null 2>&1', "sh", chromium, *flags],
            stdin=subprocess.PIPE,
            stdout=subprocess.PIPE,
        )
        self.last_id, self.session = 0, {}

    def __enter__(self):
        target = self.call("Target.createTarget", url="about:blank")
        self.session = self.call("Target.attachToTarget", flatten=True, **target)
        return self

    def __exit__(self, *_):
        self.process.terminate()
        self.process.wait()

    def call(self, method, **params):
        self.last_id += 1
        request = {"id": self.last_id, "method": method, "params": params, **self.session}
        self.process.stdin.write(json.dumps(request).encode() + b"\0")
        self.process.stdin.flush()
        while True:
            reply = json.loads(b"".join(iter(lambda: self.process.stdout.read(1) or b"\0", b"\0")))
            if reply.get("id") == self.last_id:
                return reply["result"]

    def run(self, script):
        answer = self.call("Runtime.evaluate", expression=script, returnByValue=True)
        assert "exceptionDetails" not in answer, answer
        return answer["result"].get("value")

    def choose_new(self, item):
        self.run("document.querySelector('.masthead [aria-haspopup]').click()")
        time.sleep(0.3)
        self.run(f"document.querySelectorAll('[role=menuitem]')[{item}].click()")
        time.sleep(0.3)

    def paste(self, text):
        """Presses Control+V with nothing focused."""
        self.call("Emulation.setFocusEmulationEnabled", enabled=True)
        write = f"navigator.clipboard.writeText({json.dumps(text)})"
        self.call("Runtime.evaluate", expression=write, userGesture=True, awaitPromise=True)
        self.run("document.activeElement.blur()")
        self.call("Input.dispatchKeyEvent", type="keyDown", key="v", modifiers=2, commands=["paste"])

    def expect_figures(self, expected):
        """Waits for both figures. Until then each has to be missing, and never an old one."""
        start = time.monotonic()
        while (shown := self.run(READ_FIGURES)) != expected:
            is_on_its_way = all(it in (None, right) for it, right in zip(shown, expected))
            assert is_on_its_way and time.monotonic() < start + 120, f"{shown} isn't {expected}"
            time.sleep(0.02)
        print(f"{expected} after {time.monotonic() - start:.1f} s")


class QuietHandler(http.server.SimpleHTTPRequestHandler):
    def log_message(self, *_):
        pass


def main():
    chromium = os.environ.get("CHROME_PATH") or shutil.which("chromium")
    if not chromium:
        with open(os.environ["SKIP_FILE"], "w") as file:
            file.write("Chromium isn't installed.")
        return

    handler = functools.partial(QuietHandler, directory=os.environ["SITE"])
    server = http.server.ThreadingHTTPServer(("127.0.0.1", 0), handler)
    threading.Thread(target=server.serve_forever, daemon=True).start()

    with tempfile.TemporaryDirectory(ignore_cleanup_errors=True) as profile:
        with Tab(chromium, profile) as tab:
            save = f"localStorage.register = {json.dumps(json.dumps(register()))}"
            tab.call("Page.enable")
            tab.call("Page.addScriptToEvaluateOnNewDocument", source=save)
            tab.call("Page.navigate", url=f"http://127.0.0.1:{server.server_port}/")
            tab.expect_figures(figures(is_taken=False, percent=90))

            tab.run("document.querySelector('[role=switch]').click()")
            time.sleep(0.3)
            tab.run("document.querySelector('.segmented button:nth-child(4)').click()")
            tab.expect_figures(figures(is_taken=True, percent=95))

            # The same risks are pasted into an empty register, and then the kept one is reopened.
            tab.choose_new(EMPTY_REGISTER)
            tab.paste(f"\t50\t{COST}\t\t\t1\t\t0\n" + f"\t50\t{COST}\n" * (RISKS - 1))
            tab.expect_figures(figures(is_taken=False, percent=95))
            tab.choose_new(NEWEST_KEPT)
            tab.expect_figures(figures(is_taken=True, percent=95))


main()
