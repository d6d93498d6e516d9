"""Just enough of Chromium's DevTools protocol to open a page as it's printed."""
import contextlib
import itertools
import json
import os
import shutil
import subprocess
import tempfile
import time

PROGRAM = os.environ.get("CHROME_PATH") or shutil.which("chromium")


class Tab:
    def __init__(self, process):
        self.process, self.numbers, self.unread, self.session = process, itertools.count(1), b"", {}
        target = self.send("Target.createTarget", url="about:blank")
        self.session = self.send("Target.attachToTarget", **target, flatten=True)

    def send(self, method, **params):
        number = next(self.numbers)
        request = {"id": number, "method": method, "params": params, **self.session}
        self.process.stdin.write(json.dumps(request).encode() + b"\0")
        while (reply := self.receive()).get("id") != number:
            pass
        assert "error" not in reply, reply
        return reply["result"]

    def receive(self):
        while b"\0" not in self.unread:
            more = self.process.stdout.read(1 << 16)
            assert more, "Chromium has stopped."
            self.unread += more
        message, self.unread = self.unread.split(b"\0", 1)
        return json.loads(message)

    def run(self, script):
        reply = self.send("Runtime.evaluate", expression=script, returnByValue=True)
        assert "exceptionDetails" not in reply, reply
        return reply["result"].get("value")

    def visit(self, path, selector):
        """Opens a screen, and waits until it has loaded and drawn a match for the selector."""
        address = os.environ["URL"].rstrip("/") + path
        self.send("Page.navigate", url=address)
        is_drawn = f"document.readyState == 'complete' && document.querySelector({selector!r}) != null"
        for _ in range(3000):
            if self.run(f"{is_drawn} && location.href") == address:
                return
            time.sleep(0.02)
        shown = self.run("[location.href, document.body?.innerText]")
        raise SystemExit(f"{address} never drew {selector}. The tab has {shown}.")


@contextlib.contextmanager
def open_tab():
    with tempfile.TemporaryDirectory(ignore_cleanup_errors=True) as profile:
        flags = ["--headless", "--remote-debugging-pipe", f"--user-data-dir={profile}"]
        if os.geteuid() == 0:
            flags.append("--no-sandbox")  # Chromium has none for root.

        # It reads requests from descriptor 3, and replies on 4.
        command = ["sh", "-c", 'exec "$@" 3<&0 4>&1 >/dev/null 2>&1', "sh", PROGRAM, *flags]
        process = subprocess.Popen(command, stdin=subprocess.PIPE, stdout=subprocess.PIPE, bufsize=0)
        try:
            yield Tab(process)
        finally:
            process.terminate()
            process.wait()
