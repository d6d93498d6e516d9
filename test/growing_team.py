#!/usr/bin/env python3
"""Checks that no call's time grows much faster than its team, since other teams wait for it.

It holds the same meetings in a small team and a large one, on one server, and compares each call's
best times. So it doesn't depend on how fast the machine is.
"""
import time

from harness import join, serving

PEOPLE, ITEMS, SCALE, ROUNDS = 4, 600, 25, 5

# Work in proportion to the team takes 25 times as long, and to its square, 625 times.
MOST_GROWTH = 4 * SCALE


class Team:
    def __init__(self, chair, others, item_count):
        self.chair, self.leaver, self.best_times = chair, others[0], {}
        self.id = chair("teams/create", name="Festival")
        for other in others:
            other("requests/ask", team_id=self.id)
        for applicant in self.call("requests/waiting"):
            self.call("requests/let_in", person_id=applicant["id"])

        self.member_ids = [member["id"] for member in self.call("teams/one")["members"]]
        for number in range(item_count):
            owner_id = self.member_ids[number % len(self.member_ids)]
            people = {"owner_id": owner_id, "needed_ids": [owner_id]}
            dates = {"due": "2027-03-10", "not_before": "2027-03-01"}
            details = {"title": "Tents", "notes": "", "minutes": 5, **people, **dates}
            self.call("items/add", details=details)

        self.best_times.clear()  # The team was still small when those were taken.

    def call(self, export, caller=None, case="", **arguments):
        start = time.perf_counter()
        result = (caller or self.chair)(export, team_id=self.id, **arguments)
        taken = time.perf_counter() - start
        name = f"{export} {case}".strip()
        self.best_times[name] = min(taken, self.best_times.get(name, taken))
        return result

    def hold_meeting(self):
        timing = {"date": "2027-03-01", "length": 60}
        meeting_id = self.call("meetings/plan", timing=timing)
        self.call("running/start", id=meeting_id)
        self.call("meetings/set_present", id=meeting_id, person_ids=self.member_ids, is_present=True)
        self.put_off_and_back(meeting_id, timing)
        longer = {"was": timing, "now": {**timing, "length": 90}}
        self.call("meetings/set_timing", id=meeting_id, change=longer)

        meeting = self.call("meetings/current")
        first = {"id": meeting_id, "item_id": meeting["slots"][0]["topic"]["id"]}
        self.call("running/set_outcome", **first, outcome="continuing")
        terms = meeting["slots"][0]["terms"]
        shorter = {"was": terms, "now": {**terms, "minutes": 1}}
        self.call("running/set_next_step", **first, change=shorter)
        self.call("running/set_outcome", **first, outcome="finished")
        self.call("running/set_note", **first, change={"was": "", "now": "Booked."})
        last_id = meeting["left_out"][-1]["topic"]["id"]
        for item_id in [first["item_id"], last_id]:
            self.give_minutes(meeting, item_id)
        self.change_item(last_id)
        self.leave_and_rejoin()

        self.call("closing/close", seen=self.call("meetings/current")["progress"])
        self.call("records/list")
        self.call("records/one", id=meeting_id)
        self.call("records/history", item_id=last_id)

    def put_off_and_back(self, meeting_id, timing):
        earlier, case = {**timing, "date": "2027-02-28"}, "with every item put off"
        self.call("meetings/set_timing", case=case, id=meeting_id, change={"was": timing, "now": earlier})
        meeting = self.call("meetings/current", case=case)
        assert meeting["put_off"] and not meeting["slots"] and not meeting["left_out"]
        self.call("meetings/set_timing", id=meeting_id, change={"was": earlier, "now": timing})

    def give_minutes(self, meeting, item_id):
        topics = [row["topic"] for row in meeting["slots"] + meeting["left_out"]]
        was = next(topic["minutes"] for topic in topics if topic["id"] == item_id)
        self.call("running/set_minutes", id=meeting["id"], item_id=item_id, change={"was": was, "now": 10})

    def leave_and_rejoin(self):
        self.call("roster/leave", caller=self.leaver)
        self.leaver("requests/ask", team_id=self.id)
        self.call("requests/let_in", person_id=self.call("requests/waiting")[0]["id"])

    def change_item(self, item_id):
        details = self.call("items/one", id=item_id)["details"]
        self.call("items/withdraw", seen={"id": item_id, "details": details, "status": "open"})
        self.call("items/reopen", seen={"id": item_id, "details": details, "status": "withdrawn"})
        longer = {**details, "minutes": details["minutes"] + 1}
        self.call("items/update", id=item_id, change={"was": details, "now": longer})


with serving():
    ann, *others = [join(f"person-{number}") for number in range(PEOPLE * SCALE)]
    small, large = Team(ann, others[: PEOPLE - 1], ITEMS), Team(ann, others, ITEMS * SCALE)
    for held in range(1, ROUNDS + 1):
        for team, item_count in [(small, ITEMS), (large, ITEMS * SCALE)]:
            team.hold_meeting()

            # Each meeting finishes one item, and passes over all the rest.
            counts = [item["passed_over"] for item in team.call("items/list", status="open")]
            assert counts == [held] * (item_count - held)
            assert team.call("teams/one")["open_item_count"] == item_count - held

growth = {export: taken / small.best_times[export] for export, taken in large.best_times.items()}
for export, times in growth.items():
    print(f"{export} took {large.best_times[export] * 1000:.0f} ms, {times:.0f} times as long")
assert max(growth.values()) <= MOST_GROWTH
