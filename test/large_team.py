#!/usr/bin/env python3
"""Takes the built server through a year of weekly meetings, with 1,000 of the largest items."""
import json
import os
import re
import subprocess
import time
import urllib.request
from pathlib import Path

ITEMS, MEETINGS = 1000, 52
LOG = Path("server.log")
cookies = []


def call(export, **arguments):
    request = urllib.request.Request(
        f"{os.environ['URL'].rstrip('/')}/_calls/{export}",
        json.dumps(arguments).encode(),
        {"content-type": "application/json", "cookie": "; ".join(cookies)},
    )
    with urllib.request.urlopen(request, timeout=60) as reply:
        cookies.extend(line.split(";")[0] for line in reply.headers.get_all("set-cookie", []))
        return json.loads(reply.read() or "null")


def wait_for_log(pattern):
    for _ in range(600):
        if found := re.search(pattern, LOG.read_text(), re.MULTILINE):
            return found
        time.sleep(0.1)
    raise SystemExit(f"The server never logged {pattern}:\n{LOG.read_text()}")


def join():
    account = {"name": "Ann", "email": "ann@example.com", "password": "a-long-password"}
    call("account/join", **account)
    call("account/join", **account, code=wait_for_log(r"mail: +(\w+-\w+-\w+)$")[1])


def hold_meeting(team_id):
    meeting_id = call("meetings/plan", team_id=team_id, timing={"date": "2027-03-01", "length": 480})
    call("running/start", team_id=team_id, id=meeting_id)
    meeting = call("meetings/current", team_id=team_id)
    assert (len(meeting["slots"]), len(meeting["left_out"])) == (480, ITEMS - 480)
    for _ in range(2):
        call("closing/close", team_id=team_id, seen=meeting["progress"])


def main():
    wait_for_log("^ready")
    join()
    team_id = call("teams/create", name="Festival")
    me = call("teams/one", team_id=team_id)["my_id"]
    details = {
        "title": "é" * 120,
        "notes": "é" * 2000,
        "owner_id": me,
        "due": "9999-12-31",
        "needed_ids": [me],
        "minutes": 1,
    }
    ids = [call("items/add", team_id=team_id, details=details) for _ in range(ITEMS)]
    for _ in range(MEETINGS):
        hold_meeting(team_id)

    # No outcome was recorded, so each meeting passed over every item.
    listed = call("items/list", team_id=team_id, status="open")
    assert [item["passed_over"] for item in listed] == [MEETINGS] * ITEMS
    assert len(call("records/list", team_id=team_id)) == MEETINGS
    assert len(call("records/history", team_id=team_id, item_id=ids[0])) == MEETINGS


with LOG.open("w") as log:
    settings = {**os.environ, "SMTP": "log"}
    server = subprocess.Popen([os.environ["PROGRAM"]], env=settings, stdout=log, stderr=log)
    try:
        main()
    finally:
        server.terminate()
        server.wait()
