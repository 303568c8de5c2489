#!/usr/bin/env python3
"""Opens the report for 12 houses on the built site, and times how long the page takes to answer.

A page test can't do that, since its clock is simulated and its workers are faked.
"""
import contextlib
import functools
import http.server
import json
import os
import shutil
import signal
import subprocess
import tempfile
import threading
import time

LONGEST_WAIT = 1.0


def twelve_homes():
    """They stand 6 m apart in three rows, with two windows on each wall."""
    parts = []

    def add(name, shape):
        parts.append([len(parts) + 1, {"name": name, "shape": shape}])
        return len(parts)

    for i in range(12):
        footprint = {"center": {"x": i % 4 * 1200, "y": i // 4 * 1200}, "width": 600, "depth": 600}
        house = {"footprint": footprint, "eaves": 540, "roof": 180, "is_new": True}
        home = add(f"Home {i + 1}", {"house": house})
        for wall in ["north", "east", "south", "west"]:
            for along, floor in [(100, 0), (380, 280)]:
                mount = {"house": home, "wall": wall, "along": along, "width": 120, "floor": floor}
                add(f"{wall} {floor}", {"window": {"mount": mount, "sill": 90, "head": 210}})

    return {"parts": parts}


class Tab:
    """A tab of Chromium, which is driven by the DevTools protocol over its pipes."""

    def __init__(self, chromium):
        self.chromium, self.unread, self.calls, self.session = chromium, b"", 0, {}
        target = self.call("Target.createTarget", url="about:blank")
        self.session = self.call("Target.attachToTarget", flatten=True, **target)

    def call(self, method, **params):
        self.calls += 1
        request = {"id": self.calls, "method": method, "params": params, **self.session}
        self.chromium.stdin.write(json.dumps(request).encode() + b"\0")
        while True:
            while b"\0" not in self.unread:
                more = self.chromium.stdout.read(65536)
                assert more, "Chromium has gone"
                self.unread += more

            message, self.unread = self.unread.split(b"\0", 1)
            reply = json.loads(message)
            if reply.get("id") == self.calls:
                assert "result" in reply, reply
                return reply["result"]

    def run(self, script):
        """Returns a script's value once the page has drawn its next frame."""
        drawn = "new Promise(done => requestAnimationFrame(() => setTimeout(done)))"
        expression = f"Promise.resolve({script}).then(value => {drawn}.then(() => value))"
        reply = self.call("Runtime.evaluate", expression=expression, awaitPromise=True)
        assert "exceptionDetails" not in reply, reply
        return reply["result"].get("value")

    def count(self, selector):
        return self.run(f"document.querySelectorAll('{selector}').length")

    def click(self, label):
        self.run(click_on(label))


def click_on(label):
    buttons = "[...document.querySelectorAll('button')]"
    return f"{buttons}.find(it => it.textContent.trim() == '{label}').click()"


class QuietHandler(http.server.SimpleHTTPRequestHandler):
    def log_message(self, *_):
        pass


@contextlib.contextmanager
def open_with(plan):
    handler = functools.partial(QuietHandler, directory=os.environ["SITE"])
    server = http.server.ThreadingHTTPServer(("127.0.0.1", 0), handler)
    threading.Thread(target=server.serve_forever, daemon=True).start()

    # Chromium reads its commands from file 3, and writes its replies to file 4.
    program = os.environ.get("CHROME_PATH") or shutil.which("chromium")
    with tempfile.TemporaryDirectory(ignore_cleanup_errors=True) as profile:
        flags = ["--headless", "--no-sandbox", "--window-size=1280,800", "--remote-debugging-pipe"]
        command = [program, *flags, f"--user-data-dir={profile}"]
        chromium = subprocess.Popen(
            ["sh", "-c", 'exec "$@" 3<&0 4>&1 </dev/null >/dev/null 2>&1', "sh", *command],
            stdin=subprocess.PIPE,
            stdout=subprocess.PIPE,
            bufsize=0,
        )

        try:
            tab = Tab(chromium)
            tab.call("Page.enable")
            store = f"localStorage.setItem('plan', {json.dumps(json.dumps(plan))})"
            tab.call("Page.addScriptToEvaluateOnNewDocument", source=store)
            tab.call("Page.navigate", url=f"http://127.0.0.1:{server.server_port}/")
            while tab.count(".top-bar") == 0:
                time.sleep(0.1)

            yield tab
        finally:
            chromium.terminate()
            chromium.wait()


def main():
    signal.signal(signal.SIGALRM, lambda *_: exit("The report never finished."))
    signal.alarm(240)
    with open_with(twelve_homes()) as tab:
        views = tab.count(".finding")
        assert views >= 100, views

        start = time.monotonic()
        tab.click("Report")
        tab.call("Runtime.evaluate", expression=click_on("Close"))
        waits = [time.monotonic() - start]
        print(f"With {views} views, Report and then Close took {waits[0]:.2f} s.")
        assert tab.count(".report") == 0

        tab.click("Report")
        start, can_print = time.monotonic(), False
        while not can_print:
            time.sleep(0.2)
            asked = time.monotonic()
            can_print = tab.count(".report button.primary") == 1
            waits.append(time.monotonic() - asked)

        print(f"It was whole after {time.monotonic() - start:.1f} s.")
        assert tab.count(".report .entry") == views
        assert max(waits) < LONGEST_WAIT, f"The page didn't answer for {max(waits):.2f} s."


if __name__ == "__main__":
    main()
