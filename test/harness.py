"""What the scripts share: the built server, and people who are signed in to it."""
import contextlib
import json
import os
import re
import subprocess
import time
import urllib.request
from pathlib import Path

LOG = Path("server.log")
PASSWORD = "a-long-password"


class Client:
    """One person's connection to the server. Call it with an export's name and arguments."""

    def __init__(self):
        self.cookies = {}

    def __call__(self, export, **arguments):
        cookie = "; ".join(f"{name}={value}" for name, value in self.cookies.items())
        request = urllib.request.Request(
            f"{os.environ['URL'].rstrip('/')}/_calls/{export}",
            json.dumps(arguments).encode(),
            {"content-type": "application/json", "cookie": cookie},
        )
        with urllib.request.urlopen(request, timeout=60) as reply:
            for line in reply.headers.get_all("set-cookie", []):
                name, value = line.split(";")[0].split("=", 1)
                self.cookies[name] = value
            return json.loads(reply.read() or "null")


def wait_for_log(pattern, start=0):
    for _ in range(3000):
        if found := re.search(pattern, LOG.read_text()[start:], re.MULTILINE):
            return found
        time.sleep(0.02)
    raise SystemExit(f"The server never logged {pattern}:\n{LOG.read_text()}")


def join(name):
    """Creates an account, and returns a Client that is signed in to it."""
    call, start = Client(), len(LOG.read_text())
    account = {"name": name, "email": f"{name}@example.com", "password": PASSWORD}
    call("account/join", **account)
    call("account/join", **account, code=wait_for_log(r"mail: +(\w+-\w+-\w+)$", start)[1])
    return call


@contextlib.contextmanager
def serving(**more_settings):
    with LOG.open("w") as log:
        settings = {**os.environ, "SMTP": "log", **more_settings}
        server = subprocess.Popen([os.environ["PROGRAM"]], env=settings, stdout=log, stderr=log)
        try:
            wait_for_log("^ready")
            yield
        finally:
            server.terminate()
            server.wait()
