#!/usr/bin/env python3
"""Runs the built server for a club of 1,000 members and 20 details, and then restarts it.

It has a trip for all of them, which it plans, prints and sends a reminder for.
It goes on to edit every question, and to remove an admin who gave every one of them a role.
"""
import contextlib
import json
import os
import re
import subprocess
import time
import urllib.error
import urllib.request
import uuid

URL = os.environ["URL"]
MEMBERS, DETAILS = 1000, 20
ADMIN = {"email": "admin@example.com", "password": "a-long-enough-password"}
browser = urllib.request.build_opener(
    urllib.request.HTTPCookieProcessor(), urllib.request.ProxyHandler({})
)


def call(export, **arguments):
    headers = {"Content-Type": "application/json", "Idempotency-Key": str(uuid.uuid4()), "Origin": URL}
    request = urllib.request.Request(f"{URL}/_calls/{export}", json.dumps(arguments).encode(), headers)
    try:
        return json.loads(browser.open(request, timeout=60).read() or "null")
    except urllib.error.HTTPError as refusal:
        raise SystemExit(f"{export} got {refusal.code}: {refusal.read().decode()}")


def wait_until_serving():
    for _ in range(300):
        with contextlib.suppress(OSError):
            return browser.open(f"{URL}/healthz", timeout=5).read()
        time.sleep(0.1)
    raise SystemExit("The server didn't start.")


@contextlib.contextmanager
def server():
    settings = {"ADMIN_EMAIL": ADMIN["email"], "ADMIN_PASSWORD": ADMIN["password"], "SMTP": "log"}
    with open("server.log", "a") as log:
        process = subprocess.Popen([os.environ["PROGRAM"]], env=os.environ | settings, stdout=log, stderr=log)
        try:
            wait_until_serving()
            yield
        finally:
            process.kill()
            process.wait()


with server():
    call("account/sign_in", **ADMIN)
    for number in range(DETAILS):
        call("details/add", question={"label": f"Detail {number}"})
    lines = "\n".join(f"Member {number}, member{number}@example.com" for number in range(MEMBERS))
    assert call("people/invite_list", lines=lines) == MEMBERS
    for entry in call("entries/mine")["entries"]:
        call("answers/correct", seen=entry["snapshot"], reply={"given": "é" * 1000})
    plan = {"name": "Trip", "day": "9999-12-30", "until": "9999-12-31"}
    plan["going"] = {"chosen": [{"id": person["id"]} for person in call("people/list")]}
    plan["needs"] = {"chosen": [{"id": detail["id"]} for detail in call("details/list")]}
    trip = call("events/add", plan=plan)

with server():
    stale_counts = [len(member["stale"]) for member in call("outlook/on_day")["members"]]
    assert stale_counts == [0] + [DETAILS] * MEMBERS
    spreadsheet = browser.open(f"{URL}/member-details.csv", timeout=60).read().decode()
    assert spreadsheet.startswith("\ufeff"), "Excel needs a byte-order mark to read accents."
    assert len(spreadsheet.splitlines()) == MEMBERS + 2 and spreadsheet.count("é") == DETAILS * 1000

    assert browser.open(f"{URL}/events/{trip}/member-details.csv", timeout=60).read().decode() == spreadsheet
    going = call("outlook/on_day", event_id=trip)["members"]
    assert [len(member["stale"]) for member in going] == [DETAILS] * (MEMBERS + 1)
    printed = call("records/event_sheet", id=trip)["people"]
    marks = [entry["status"]["standing"] for person in printed for entry in person["record"]["entries"]]
    assert marks == ["expiring"] * DETAILS + ["blank"] * DETAILS * MEMBERS

    for detail in call("details/list"):
        change = {"was": detail["question"], "now": detail["question"] | {"format": "phone"}}
        call("details/update", id=detail["id"], change=change)
    assert [it["standing"] for it in call("outlook/on_day")["members"][0]["stale"]] == ["unfit"] * DETAILS
    assert len(call("entries/mine_for_event", id=trip)["record"]["entries"]) == DETAILS
    assert call("reminders/send", event_id=trip) == 1

    code = re.findall(r"/reset#([\w.-]+)", open("server.log").read())[0]
    call("reset/set_password", code=code, password=ADMIN["password"])
    first, second = [person for person in call("people/list") if not person["is_invited"]]
    for person in call("people/list")[1:]:
        call("people/set_role", seen=person["access"], role="admin")
    call("account/sign_in", email=second["email"], password=ADMIN["password"])
    assert call("people/set_disabled", seen=first["access"], is_disabled=True) == MEMBERS - 1
