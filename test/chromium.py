"""Drives a headless Chromium over its debugging pipe, for browser.py."""
import contextlib
import json
import pathlib
import shutil
import subprocess
import tempfile
import time

COMMAND = shutil.which("chromium")


class Tab:
    def __init__(self, requests, replies):
        self.requests, self.replies, self.unread, self.count, self.session = requests, replies, b"", 0, {}
        self.target = self.ask("Target.createTarget", url="about:blank")
        self.session = self.ask("Target.attachToTarget", flatten=True, **self.target)
        self.ask("Page.enable")

    def send(self, method, **params):
        self.count += 1
        request = {"id": self.count, "method": method, "params": params, **self.session}
        self.requests.write(json.dumps(request).encode() + b"\0")
        self.requests.flush()

    def wait_for(self, key, value):
        while True:
            while b"\0" not in self.unread:
                more = self.replies.read1()
                assert more, "Chromium has gone"
                self.unread += more
            text, _, self.unread = self.unread.partition(b"\0")
            message = json.loads(text)
            assert "error" not in message, message
            if message.get(key) == value:
                return message

    def ask(self, method, **params):
        self.send(method, **params)
        return self.wait_for("id", self.count)["result"]

    def open(self, path):
        self.send("Page.navigate", url=pathlib.Path(path).resolve().as_uri())
        self.wait_for("method", "Page.loadEventFired")

    def hide_for(self, seconds):
        """Goes to another tab, and comes back."""
        other = self.ask("Target.createTarget", url="about:blank")
        self.ask("Target.activateTarget", **other)
        time.sleep(seconds)
        self.ask("Target.activateTarget", **self.target)
        self.ask("Target.closeTarget", **other)

    def run(self, script):
        """Runs the body of an async function in the page, and returns its result."""
        expression = f"(async () => {{ {script} }})()"
        reply = self.ask("Runtime.evaluate", expression=expression, awaitPromise=True, returnByValue=True)
        assert "exceptionDetails" not in reply, reply
        return reply["result"].get("value")


@contextlib.contextmanager
def new_tab():
    """Chromium stops when the block ends, or after five minutes."""
    with tempfile.TemporaryDirectory(ignore_cleanup_errors=True) as profile:
        options = ["--headless", "--no-sandbox", "--remote-debugging-pipe", f"--user-data-dir={profile}"]
        # It reads requests from descriptor 3, and writes replies to 4.
        command = ["sh", "-c", 'exec timeout 300 "$@" 3<&0 4>&1 >/dev/null 2>&1', "sh", COMMAND, *options]
        with subprocess.Popen(command, stdin=subprocess.PIPE, stdout=subprocess.PIPE) as browser:
            try:
                yield Tab(browser.stdin, browser.stdout)
            finally:
                browser.terminate()
