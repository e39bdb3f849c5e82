#!/usr/bin/env python3
"""Holds an election with 100 seats, 1,200 candidates and 40,000 on its roll, on the built server."""
import json
import os
import subprocess
import time
import urllib.request
import uuid

URL = os.environ["URL"].rstrip("/")
browser = urllib.request.build_opener(
    urllib.request.ProxyHandler({}), urllib.request.HTTPCookieProcessor()
)


def call(name, **arguments):
    headers = {"Content-Type": "application/json", "Idempotency-Key": str(uuid.uuid4()), "Origin": URL}
    request = urllib.request.Request(f"{URL}/_calls/{name}", json.dumps(arguments).encode(), headers)
    with browser.open(request, timeout=30) as reply:
        return json.loads(reply.read() or "null")


def wait_for_server():
    for _ in range(300):
        try:
            return browser.open(f"{URL}/healthz", timeout=5).close()
        except OSError:
            time.sleep(0.1)
    raise SystemExit("The server didn't start.")


def hold_election():
    call("account/sign_in", email="admin@example.com", password="a-long-password")
    election = call("elections/create", details={"title": "Assembly", "seats": 100})
    for number in range(12):
        candidates = [{"id": place, "name": f"Candidate {number}.{place}"} for place in range(100)]
        entry = {"association": f"Union {number}", "short_name": f"U{number}", "candidates": candidates}
        call("lists/add", id=election, list=entry)

    addresses = "\n".join(f"voter.number{number}@hospital.example.com" for number in range(40_000))
    assert call("roll/add", id=election, addresses=addresses) == 40_000
    assert call("roll/list", id=election, query={"search": "number3999", "sort": "name"})["total"] == 11

    tomorrow = time.strftime("%Y-%m-%dT%H:%M:%SZ", time.gmtime(time.time() + 86_400))
    contest = call("elections/overview", id=election)["contest"]
    call("polls/open", id=election, seen=contest, closes_at=tomorrow)
    call("closing/close_early", id=election)
    count = call("elections/overview", id=election)["phase"]["closed"]["count"]
    assert sum(count["won"]) == 100


settings = {"ADMIN_EMAIL": "admin@example.com", "ADMIN_PASSWORD": "a-long-password"}
server = subprocess.Popen([os.environ["PROGRAM"]], env=os.environ | settings)
try:
    wait_for_server()
    hold_election()
finally:
    server.terminate()
    server.wait()
