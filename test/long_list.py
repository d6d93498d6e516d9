#!/usr/bin/env python3
"""Takes the built server through a meeting of a team that has a very long action list."""
from harness import call, signed_in

ITEMS = 16_000

with signed_in():
    team_id = call("teams/create", name="Festival")
    me = call("teams/one", team_id=team_id)["my_id"]
    details = dict(title="Tents", notes="", owner_id=me, due="2027-03-10", needed_ids=[me], minutes=1)
    for _ in range(ITEMS):
        call("items/add", team_id=team_id, details=details)

    meeting_id = call("meetings/plan", team_id=team_id, timing={"date": "2027-03-01", "length": 60})
    call("running/start", team_id=team_id, id=meeting_id)
    meeting = call("meetings/current", team_id=team_id)
    call("closing/close", team_id=team_id, seen=meeting["progress"])
    listed = call("items/list", team_id=team_id, status="open")
    assert [item["passed_over"] for item in listed] == [1] * ITEMS
