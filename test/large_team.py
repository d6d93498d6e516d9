#!/usr/bin/env python3
"""Takes the built server through a year of weekly meetings, with 1,000 of the largest items."""
from harness import join, serving

ITEMS, MEETINGS = 1000, 52


def hold_meeting(call, team_id):
    meeting_id = call("meetings/plan", team_id=team_id, timing={"date": "2027-03-01", "length": 480})
    call("running/start", team_id=team_id, id=meeting_id)
    meeting = call("meetings/current", team_id=team_id)
    assert (len(meeting["slots"]), len(meeting["left_out"])) == (480, ITEMS - 480)
    for _ in range(2):
        call("closing/close", team_id=team_id, seen=meeting["progress"])


def main():
    call = join("ann")
    team_id = call("teams/create", name="Festival")
    me = call("teams/one", team_id=team_id)["my_id"]
    details = {
        "title": "é" * 120,
        "notes": "é" * 2000,
        "owner_id": me,
        "due": "9999-12-31",
        "needed_ids": [me],
        "minutes": 1,
    }
    ids = [call("items/add", team_id=team_id, details=details) for _ in range(ITEMS)]
    for _ in range(MEETINGS):
        hold_meeting(call, team_id)

    # No outcome was recorded, so each meeting passed over every item.
    listed = call("items/list", team_id=team_id, status="open")
    assert [item["passed_over"] for item in listed] == [MEETINGS] * ITEMS
    assert len(call("records/list", team_id=team_id)) == MEETINGS
    assert len(call("records/history", team_id=team_id, item_id=ids[0])) == MEETINGS


with serving():
    main()
