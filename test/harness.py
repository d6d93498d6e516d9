"""What the scripts share: the built server, and one person who is signed in to it."""
import contextlib
import json
import os
import re
import subprocess
import time
import urllib.request
from pathlib import Path

LOG = Path("server.log")
cookies = []


def call(export, **arguments):
    request = urllib.request.Request(
        f"{os.environ['URL'].rstrip('/')}/_calls/{export}",
        json.dumps(arguments).encode(),
        {"content-type": "application/json", "cookie": "; ".join(cookies)},
    )
    with urllib.request.urlopen(request, timeout=60) as reply:
        cookies.extend(line.split(";")[0] for line in reply.headers.get_all("set-cookie", []))
        return json.loads(reply.read() or "null")


def wait_for_log(pattern):
    for _ in range(600):
        if found := re.search(pattern, LOG.read_text(), re.MULTILINE):
            return found
        time.sleep(0.1)
    raise SystemExit(f"The server never logged {pattern}:\n{LOG.read_text()}")


def join():
    account = {"name": "Ann", "email": "ann@example.com", "password": "a-long-password"}
    call("account/join", **account)
    call("account/join", **account, code=wait_for_log(r"mail: +(\w+-\w+-\w+)$")[1])


@contextlib.contextmanager
def signed_in():
    with LOG.open("w") as log:
        settings = {**os.environ, "SMTP": "log"}
        server = subprocess.Popen([os.environ["PROGRAM"]], env=settings, stdout=log, stderr=log)
        try:
            wait_for_log("^ready")
            join()
            yield
        finally:
            server.terminate()
            server.wait()
