"""Serves the built site, and opens it in Chromium for the scripts that time it."""
import contextlib
import functools
import http.server
import json
import os
import shutil
import subprocess
import tempfile
import threading
import time


class Tab:
    """A tab of Chromium, which is driven by the DevTools protocol over its pipes."""

    def __init__(self, chromium):
        self.chromium, self.unread, self.calls, self.session = chromium, b"", 0, {}
        target = self.call("Target.createTarget", url="about:blank")
        self.session = self.call("Target.attachToTarget", flatten=True, **target)

    def call(self, method, **params):
        self.calls += 1
        request = {"id": self.calls, "method": method, "params": params, **self.session}
        self.chromium.stdin.write(json.dumps(request).encode() + b"\0")
        while True:
            while b"\0" not in self.unread:
                more = self.chromium.stdout.read(65536)
                assert more, "Chromium has gone"
                self.unread += more

            message, self.unread = self.unread.split(b"\0", 1)
            reply = json.loads(message)
            if reply.get("id") == self.calls:
                assert "result" in reply, reply
                return reply["result"]

    def run(self, script):
        """Returns a script's value once the page has drawn its next frame."""
        drawn = "new Promise(done => requestAnimationFrame(() => setTimeout(done)))"
        expression = f"Promise.resolve({script}).then(value => {drawn}.then(() => value))"
        reply = self.call("Runtime.evaluate", expression=expression, awaitPromise=True)
        assert "exceptionDetails" not in reply, reply
        return reply["result"].get("value")

    def count(self, selector):
        return self.run(f"document.querySelectorAll('{selector}').length")

    def click(self, label):
        self.run(click_on(label))


def click_on(label):
    buttons = "[...document.querySelectorAll('button')]"
    return f"{buttons}.find(it => it.textContent.trim() == '{label}').click()"


class QuietHandler(http.server.SimpleHTTPRequestHandler):
    def log_message(self, *_):
        pass


@contextlib.contextmanager
def open_with(plan):
    handler = functools.partial(QuietHandler, directory=os.environ["SITE"])
    server = http.server.ThreadingHTTPServer(("127.0.0.1", 0), handler)
    threading.Thread(target=server.serve_forever, daemon=True).start()

    # Chromium reads its commands from file 3, and writes its replies to file 4.
    program = os.environ.get("CHROME_PATH") or shutil.which("chromium")
    with tempfile.TemporaryDirectory(ignore_cleanup_errors=True) as profile:
        flags = ["--headless", "--no-sandbox", "--window-size=1280,800", "--remote-debugging-pipe"]
        command = [program, *flags, f"--user-data-dir={profile}"]
        chromium = subprocess.Popen(
            ["sh", "-c", 'exec "$@" 3<&0 4>&1 </dev/null >/dev/null 2>&1', "sh", *command],
            stdin=subprocess.PIPE,
            stdout=subprocess.PIPE,
            bufsize=0,
        )

        try:
            tab = Tab(chromium)
            tab.call("Page.enable")
            store = f"localStorage.setItem('plan', {json.dumps(json.dumps(plan))})"
            tab.call("Page.addScriptToEvaluateOnNewDocument", source=store)
            tab.call("Page.navigate", url=f"http://127.0.0.1:{server.server_port}/")
            while tab.count(".top-bar") == 0:
                time.sleep(0.1)

            yield tab
        finally:
            chromium.terminate()
            chromium.wait()
