#!/usr/bin/env python3
"""Asks the flame in the built site, from a server that can leave requests unanswered.

A page test has no real worker, and its fakes can't keep the page waiting.
"""
import contextlib
import functools
import http.server
import json
import os
import shutil
import subprocess
import sys
import tempfile
import threading
import time

# A stall may cost five seconds, and these searches take well under one more.
PATIENCE = 6

CHROMIUM = os.environ.get("CHROME") or os.environ.get("CHROME_PATH") or shutil.which("chromium")

# Every request waits while this is clear.
connection = threading.Event()


class Site(http.server.SimpleHTTPRequestHandler):
    def do_GET(self):
        connection.wait()
        with contextlib.suppress(ConnectionError):  # The browser may have given up by now.
            super().do_GET()

    def end_headers(self):
        self.send_header("Cache-Control", "no-store")
        super().end_headers()

    def log_message(self, *_):
        pass


class Tab:
    """One tab of Chromium, driven by the DevTools protocol over a pipe."""

    def __init__(self, address, profile):
        flags = ["--headless", "--no-sandbox", "--remote-debugging-pipe", f"--user-data-dir={profile}"]
        self.browser = subprocess.Popen(
            ["sh", "-c", 'exec "$@" 3<&0 4>&1 >/dev/null 2>&1', "sh", CHROMIUM, *flags],
            stdin=subprocess.PIPE,
            stdout=subprocess.PIPE,
        )
        self.address, self.session = address, {}
        target = self.call("Target.createTarget", url="about:blank")
        self.session = self.call("Target.attachToTarget", flatten=True, **target)

    def call(self, method, **params):
        request = {"id": 1, "method": method, "params": params, **self.session}
        self.browser.stdin.write(json.dumps(request).encode() + b"\0")
        self.browser.stdin.flush()
        while True:
            text = b""
            while (byte := self.browser.stdout.read(1)) != b"\0":
                assert byte, "Chromium has gone"
                text += byte
            if "id" in (reply := json.loads(text)):
                return reply.get("result", {})

    def close(self):
        self.session = {}
        self.call("Browser.close")
        self.browser.wait()

    def run(self, script):
        return self.call("Runtime.evaluate", expression=script).get("result", {}).get("value")

    def open(self, night):
        """Loads the page on a good connection, at the start of that night."""
        connection.set()
        self.call("Page.navigate", url=f"{self.address}/candle.svg")
        self.run(f"localStorage['one-candle'] = JSON.stringify({{night_number: {night - 1}}})")
        self.call("Page.navigate", url=self.address)
        self.expect("Leave by the gate", within=30)

    def press(self, *labels):
        for label in labels:
            found = self.run(f"""(button => (button?.click(), !!button))(
                [...document.querySelectorAll("button")].find(
                    it => (it.ariaLabel ?? it.textContent) == {json.dumps(label)}))""")
            assert found, f"there's no button for {label}"

    def expect(self, text, within=PATIENCE):
        """Waits for the page to show the text, and returns how many seconds that took."""
        start = time.monotonic()
        while text not in (self.run("document.body?.innerText") or ""):
            assert time.monotonic() - start < within, f"no “{text}” after {within} seconds"
            time.sleep(0.05)
        return time.monotonic() - start


def stalled_from_the_start(tab):
    tab.open(night=1)
    connection.clear()
    tab.press("Ask the flame")
    tab.expect("The flame leans toward “Step both ways”.")
    tab.press("Step left", "Go to the Cloakroom", *["Go to the Nursery", "Go to the Cloakroom"] * 9)
    tab.expect("Turn back 20 actions")


def stalled_after_a_search_was_dropped(tab):
    """Stopping a search ends its worker, so the script is needed again."""
    tab.open(night=5)
    tab.press("Ask the flame")
    time.sleep(0.3)
    connection.clear()
    tab.press("Night 5: Ilse", "The Two Keys, 0 of 3 flames", "Step left", "Ask the flame")
    tab.expect("There is no way out from here. Turn back 1 action")


def asked_while_looking_unasked(tab):
    """Asking mustn't put off an answer that's already on its way."""
    tab.open(night=3)
    connection.clear()
    tab.press("Step left", "Pay the Sibyl", "Go to the Orangery", "Go to the Jetty", "Go to the Cistern")
    time.sleep(3)
    tab.press("Ask the flame")
    tab.expect("Turn back 5 actions", within=PATIENCE - 3)


def thinking_for_long(tab):
    """A slow search isn't a stall. The page has to wait for it, and not stand still to do it over."""
    # The first job only finds out whether there's a worker, so this holds back the others.
    tab.run(f"""{{
        const post = Worker.prototype.postMessage
        let jobs = 0
        Worker.prototype.postMessage = function (...job) {{
            setTimeout(() => post.apply(this, job), jobs++ ? {PATIENCE + 1}000 : 0)
        }}
    }}""")
    tab.press("Step both ways", "Ask the flame")
    seconds = tab.expect("The flame leans toward", within=30)
    assert seconds > PATIENCE, "the answer didn't come from the worker"


def slow_on_a_good_connection(tab):
    tab.open(night=1)
    thinking_for_long(tab)


def slow_once_a_stall_is_over(tab):
    tab.open(night=1)
    connection.clear()
    tab.press("Ask the flame")
    tab.expect("The flame leans toward")
    connection.set()
    thinking_for_long(tab)


CASES = [
    stalled_from_the_start,
    stalled_after_a_search_was_dropped,
    asked_while_looking_unasked,
    slow_on_a_good_connection,
    slow_once_a_stall_is_over,
]


def main():
    if not CHROMIUM:
        with open(os.environ["SKIP_FILE"], "w") as reason:
            reason.write("Chromium wasn't found")
        return 0

    handler = functools.partial(Site, directory=os.environ["SITE"])
    server = http.server.ThreadingHTTPServer(("127.0.0.1", 0), handler)
    threading.Thread(target=server.serve_forever, daemon=True).start()
    failures = 0
    with tempfile.TemporaryDirectory(ignore_cleanup_errors=True) as profile:
        tab = Tab(f"http://127.0.0.1:{server.server_port}", profile)
        try:
            for case in CASES:
                try:
                    case(tab)
                except AssertionError as failure:
                    print(f"{case.__name__}: {failure}")
                    failures += 1
        finally:
            tab.close()
    return failures


sys.exit(main())
