#!/usr/bin/env python3
"""Follows "Putting it online" in README.md, in a clean clone of the last commit.

It takes several minutes. It exits with 3 if this copy of Stet lacks the tools for the last steps.
"""
import os
import socket
import subprocess
import sys
import tempfile
from pathlib import Path

PROJECT = Path(__file__).resolve().parent.parent
sys.path.append(str(PROJECT / "test"))
from harness import PASSWORD, Client, join, serving


def use_free_port():
    with socket.create_server(("127.0.0.1", 0)) as listener:
        port = listener.getsockname()[1]
    os.environ.update(PORT=str(port), URL=f"http://127.0.0.1:{port}")


def add_tents():
    call = join("ann")
    team_id = call("teams/create", name="Festival")
    me = call("teams/one", team_id=team_id)["my_id"]
    details = {"title": "Tents", "notes": "", "owner_id": me, "due": "2027-03-31", "needed_ids": [], "minutes": 10}
    call("items/add", team_id=team_id, details=details)
    return team_id


def check_has_tents(folder, team_id):
    with serving(DATA=folder, DATA_THERE="1"):
        call = Client()
        call("account/sign_in", email="ann@example.com", password=PASSWORD)
        listed = call("items/list", team_id=team_id, status="open")
        assert [item["details"]["title"] for item in listed] == ["Tents"]


def main():
    subprocess.run(["git", "clone", "--quiet", PROJECT, "."], check=True)
    subprocess.run(["stet", "release", "--verify", "--target", "x86_64-linux-gnu"], check=True)
    os.environ["PROGRAM"] = "out/main"
    use_free_port()
    with serving(DATA="data"):
        team_id = add_tents()
    check_has_tents("data", team_id)
    print("The release starts, and keeps Tents through a restart.")

    deploy = subprocess.run(["stet", "deploy", "docker"], stderr=subprocess.PIPE, text=True)
    print(deploy.stderr, end="")
    if deploy.returncode != 0 and "isn't beside this stet" in deploy.stderr:
        print("NOT CHECKED: the Dockerfile and the backup, which this copy of Stet can't make.")
        return 3
    deploy.check_returncode()
    assert Path("out/Dockerfile").is_file()
    with serving(DATA="data", DATA_THERE="1"):
        subprocess.run(["out/backup", "--from", "data", "--to", "copy"], check=True)
    check_has_tents("copy", team_id)
    print("A server that's started on the backup has Tents.")
    return 0


with tempfile.TemporaryDirectory() as clone:
    os.chdir(clone)
    sys.exit(main())
