#!/usr/bin/env python3
"""Checks that nothing on a printed screen needs a background color, which browsers leave out."""
import contextlib
import os
from pathlib import Path

import chromium
from harness import join, serving

# Lists the words that are too pale for white paper, and the controls that show their state by a fill.
FIND_FAULTS = """(() => {
  const paper = new OffscreenCanvas(1, 1).getContext("2d", { willReadFrequently: true });
  function contrast(element) {
    paper.globalAlpha = 1;
    paper.fillStyle = "white";
    paper.fillRect(0, 0, 1, 1);
    for (let at = element; at; at = at.parentElement) paper.globalAlpha *= getComputedStyle(at).opacity;
    paper.fillStyle = getComputedStyle(element).color;
    paper.fillRect(0, 0, 1, 1);
    const [r, g, b] = [...paper.getImageData(0, 0, 1, 1).data].map(n => ((n / 255 + 0.055) / 1.055) ** 2.4);
    return 1.05 / (0.2126 * r + 0.7152 * g + 0.0722 * b + 0.05);
  }

  const hasWords = element => [...element.childNodes].some(node => node instanceof Text && node.data.trim());
  return [...document.body.querySelectorAll("*")]
    .filter(element => element.checkVisibility() && !element.closest(":disabled"))
    .filter(element => element.matches("[type=checkbox], [type=radio], [aria-pressed]")
      || (hasWords(element) && contrast(element) < 4.5))
    .map(element => element.ariaLabel ?? element.textContent);
})()"""


@contextlib.contextmanager
def printing_as(client):
    """Opens a browser for one person. A shared one would reload by itself as its account changed."""
    with chromium.open_tab() as tab:
        for name, value in client.cookies.items():
            tab.send("Network.setCookie", name=name, value=value, url=os.environ["URL"])
        dark_device = [{"name": "prefers-color-scheme", "value": "dark"}]
        tab.send("Emulation.setEmulatedMedia", media="print", features=dark_device)
        yield tab


def check(tabs, paths):
    faults = []
    for name, tab in tabs.items():
        for path in paths:
            tab.visit(path, ".shell main h1")
            if found := tab.run(FIND_FAULTS):
                faults.append(f"{path}, as {name}: {found}")
    assert not faults, "\n".join(["These need a background:", *faults])


def main(ann, bo, tabs):
    team_id = ann("teams/create", name="Festival")
    for call in [bo, join("cy"), join("di")]:
        call("requests/ask", team_id=team_id)
    ids = {it["name"]: it["id"] for it in ann("requests/waiting", team_id=team_id)}
    for name in ["bo", "cy"]:
        ann("requests/let_in", team_id=team_id, person_id=ids[name])

    def add(title, needs, **more):
        details = {"title": title, "notes": "", "owner_id": ids["bo"], "due": "2020-03-31", "minutes": 10}
        return ann("items/add", team_id=team_id, details={**details, "needed_ids": [ids[needs]], **more})

    tents, budget, _, venue = add("Tents", "bo"), add("Budget", "bo"), add("Posters", "bo"), add("Venue", "cy")
    add("Rota", "bo", not_before="2020-03-20")
    team = f"/teams/{team_id}"
    check(tabs, ["/", "/account", team, f"{team}/items", f"{team}/members"])

    meeting_id = ann("meetings/plan", team_id=team_id, timing={"date": "2020-03-01", "length": 30})
    meeting = {"team_id": team_id, "id": meeting_id}
    ann("meetings/set_present", **meeting, person_ids=[ids["bo"]], is_present=True)
    ann("running/start", **meeting)
    ann("running/set_outcome", **meeting, item_id=tents, outcome="finished")
    ann("running/set_outcome", **meeting, item_id=budget, outcome="continuing")
    check(tabs, [team])

    ann("closing/close", team_id=team_id, seen=ann("meetings/current", team_id=team_id)["progress"])
    histories = [f"{team}/items/{item_id}" for item_id in [tents, budget, venue]]
    check(tabs, [f"{team}/past", f"{team}/past/{meeting_id}", *histories])


if chromium.PROGRAM:
    with serving():
        chair, member = join("ann"), join("bo")
        with printing_as(chair) as chair_tab, printing_as(member) as member_tab:
            main(chair, member, {"ann": chair_tab, "bo": member_tab})
else:
    Path(os.environ["SKIP_FILE"]).write_text("It needs Chromium, on the PATH or at CHROME_PATH.")
