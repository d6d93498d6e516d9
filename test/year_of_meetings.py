#!/usr/bin/env python3
"""Takes a team of one through a year of weekly meetings, with 1,000 of the largest items."""
from harness import join, serving

ITEMS, MEETINGS = 1000, 52


def start_meeting(call, team_id):
    meeting_id = call("meetings/plan", team_id=team_id, timing={"date": "2027-03-01", "length": 480})
    call("running/start", team_id=team_id, id=meeting_id)
    return meeting_id


def hold_meeting(call, team_id):
    start_meeting(call, team_id)
    meeting = call("meetings/current", team_id=team_id)
    assert (len(meeting["slots"]), len(meeting["left_out"])) == (480, ITEMS - 480)
    for _ in range(2):
        call("closing/close", team_id=team_id, seen=meeting["progress"])


def give_every_item_minutes(call, team_id, ids):
    meeting_id = start_meeting(call, team_id)
    for item_id in ids:
        call("running/set_minutes", team_id=team_id, id=meeting_id, item_id=item_id, change={"was": 1, "now": 2})
    meeting = call("meetings/current", team_id=team_id)
    assert [slot["start"] for slot in meeting["slots"]] == list(range(0, 480, 2))
    call("closing/close", team_id=team_id, seen=meeting["progress"])

    recorded = call("records/one", team_id=team_id, id=meeting_id)["meeting"]["left_out"]
    assert [(left["topic"]["minutes"], left["topic"]["planned"]) for left in recorded] == [(2, 1)] * ITEMS


def put_off_a_full_agenda(call, team_id):
    meeting_id = start_meeting(call, team_id)
    for slot in call("meetings/current", team_id=team_id)["slots"]:
        item = {"team_id": team_id, "id": meeting_id, "item_id": slot["topic"]["id"]}
        call("running/set_outcome", **item, outcome="continuing")
        next_step = {**slot["terms"], "not_before": "9999-12-31"}
        call("running/set_next_step", **item, change={"was": slot["terms"], "now": next_step})
    call("closing/close", team_id=team_id, seen=call("meetings/current", team_id=team_id)["progress"])

    call("meetings/plan", team_id=team_id, timing={"date": "9999-12-30", "length": 480})
    meeting = call("meetings/current", team_id=team_id)
    assert [len(meeting[part]) for part in ["slots", "left_out", "put_off"]] == [480, ITEMS - 960, 480]


def main():
    call = join("ann")
    team_id = call("teams/create", name="Festival")
    me = call("teams/one", team_id=team_id)["my_id"]
    details = {
        "title": "é" * 120,
        "notes": "é" * 2000,
        "owner_id": me,
        "due": "9999-12-31",
        "needed_ids": [me],
        "minutes": 1,
    }
    ids = [call("items/add", team_id=team_id, details=details) for _ in range(ITEMS)]
    for _ in range(MEETINGS):
        hold_meeting(call, team_id)

    # No outcome was recorded, so each meeting passed over every item.
    listed = call("items/list", team_id=team_id, status="open")
    assert [item["passed_over"] for item in listed] == [MEETINGS] * ITEMS
    assert len(call("records/list", team_id=team_id)) == MEETINGS
    assert len(call("records/history", team_id=team_id, item_id=ids[0])) == MEETINGS
    give_every_item_minutes(call, team_id, ids)
    put_off_a_full_agenda(call, team_id)


with serving():
    main()
