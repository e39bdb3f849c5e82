#!/usr/bin/env python3
"""Holds an election with 100 seats and 13 lists on the built server, beside one with 40,000 on its roll.

Each voter joins with a mailed code and casts a ballot. The server is killed and started again, and
its result has to match a count that's made here. The argument is how many vote, and
slow/full_turnout.sh passes 40,000.
"""
import collections
import concurrent.futures
import email
import email.policy
import http.client
import json
import os
import queue
import random
import socketserver
import subprocess
import sys
import threading
import time
import uuid
from fractions import Fraction

PORT = int(os.environ["PORT"])
VOTERS = int(sys.argv[1]) if len(sys.argv) > 1 else 1_000
ON_ROLL = 40_000
SEATS = 100
LIST_SIZES = [100] * 12 + [2]  # The last earns more seats than it has candidates.
PASSWORD = "a-long-password"
ADDRESSES = [f"voter.number{number}@hospital.example.com" for number in range(ON_ROLL)]
mailed_codes = {address: queue.SimpleQueue() for address in ADDRESSES[:VOTERS]}


class MailRelay(socketserver.StreamRequestHandler):
    """Speaks enough SMTP to receive the codes."""

    def handle(self):
        self.wfile.write(b"220 ready\r\n")
        for command in self.rfile:
            if command.startswith(b"QUIT"):
                return self.wfile.write(b"221 bye\r\n")
            if command.startswith(b"DATA"):
                self.wfile.write(b"354 go on\r\n")
                data = b"".join(iter(self.rfile.__next__, b".\r\n"))
                mail = email.message_from_bytes(data, policy=email.policy.default)
                mailed_codes[mail["To"].addresses[0].addr_spec].put(mail.get_content().split()[0])
            self.wfile.write(b"250 ok\r\n")


class Browser:
    """Someone who comes through a proxy from their own address, since sign-ups are limited by that."""

    def __init__(self, number):
        self.headers = {
            "Content-Type": "application/json",
            "Origin": f"https://127.0.0.1:{PORT}",
            "X-Forwarded-For": f"10.0.{number // 256}.{number % 256}",
        }

    def call(self, export, status=200, **arguments):
        connection = http.client.HTTPConnection("127.0.0.1", PORT, timeout=60)
        headers = self.headers | {"Idempotency-Key": str(uuid.uuid4())}
        connection.request("POST", f"/_calls/{export}", json.dumps(arguments), headers)
        reply = connection.getresponse()
        body = reply.read()
        connection.close()
        if cookie := reply.getheader("Set-Cookie"):
            self.headers["Cookie"] = cookie.split(";")[0]
        assert reply.status == status, (export, reply.status, body)
        return json.loads(body or "null")


def start_server(relay):
    settings = {
        "ADMIN_EMAIL": "admin@example.com",
        "ADMIN_PASSWORD": PASSWORD,
        "STET_BEHIND_PROXY": "https",
        "HOSTS": "127.0.0.1",
        "SMTP": f"127.0.0.1:{relay.server_address[1]}",
        "MAIL_FROM": "app@example.com",
        "SITE_URL": "https://app.example",
    }
    return subprocess.Popen([os.environ["PROGRAM"]], env=os.environ | settings)


def signed_in_admin():
    admin = Browser(ON_ROLL)
    for _ in range(600):
        try:
            admin.call("account/sign_in", email="admin@example.com", password=PASSWORD)
            return admin
        except ConnectionError:
            time.sleep(0.1)
    raise SystemExit("The server didn't start.")


def open_election(admin, roll):
    election = admin.call("elections/create", details={"title": "Assembly", "seats": SEATS})
    for number, size in enumerate(LIST_SIZES):
        candidates = [{"id": place, "name": f"Candidate {number}.{place}"} for place in range(size)]
        entry = {"association": f"Union {number}", "short_name": f"U{number}", "candidates": candidates}
        admin.call("lists/add", id=election, list=entry)

    assert admin.call("roll/add", id=election, addresses="\n".join(roll)) == len(roll)
    tomorrow = time.strftime("%Y-%m-%dT%H:%M:%SZ", time.gmtime(time.time() + 86_400))
    contest = admin.call("elections/overview", id=election)["contest"]
    admin.call("polls/open", id=election, seen=contest, closes_at=tomorrow)
    return election


# Each candidate is here twice, so that a sample can double them and no more.
POSSIBLE_VOTES = [
    {"list": number, "place": place} for number, size in enumerate(LIST_SIZES) for place in range(size)
] * 2


def ballot_of(seed):
    """Most are full, since those cost the most to save and to count."""
    dice = random.Random(seed)
    chosen = dice.choice([None, None, 12, 12, 12, *range(12)])
    lines = dice.choice([0, dice.randrange(SEATS), SEATS, SEATS, SEATS, SEATS])
    return {"list": chosen, "votes": dice.sample(POSSIBLE_VOTES, lines)}


def vote(number, election, other_election):
    voter = Browser(number)
    account = {"name": f"Voter {number}", "email": ADDRESSES[number], "password": PASSWORD}
    voter.call("account/join", **account, code=None)
    voter.call("account/join", **account, code=mailed_codes[ADDRESSES[number]].get(timeout=60))

    # Every tenth also casts two ballots that mustn't be counted.
    is_busy = number % 10 == 0
    if is_busy:
        for id in (election, other_election):
            voter.call("voting/cast", id=id, replacing=0, ballot=ballot_of(ON_ROLL + number))
    voter.call("voting/cast", id=election, replacing=int(is_busy), ballot=ballot_of(number))


def check_votes(count, ballots):
    assert count["ballots"] == len(ballots)
    assert count["blank_ballots"] == ballots.count({"list": None, "votes": []}) > 0
    named = collections.Counter(
        (vote["list"], vote["place"]) for ballot in ballots for vote in ballot["votes"]
    )
    for number, size in enumerate(LIST_SIZES):
        own = [ballot for ballot in ballots if ballot["list"] == number]
        assert count["tallies"][number] == {
            "ballots": len(own),
            "empty_lines": sum(SEATS - len(ballot["votes"]) for ballot in own),
            "candidate_votes": [named[number, place] for place in range(size)],
        }


def check_seats(count):
    """Goes by a table of quotients. It compares averages and votes, since lots settle the ties."""
    quotients = []
    for tally, ranking, size in zip(count["tallies"], count["rankings"], LIST_SIZES, strict=True):
        votes = tally["candidate_votes"]
        assert sorted(ranking) == list(range(size))
        assert [votes[place] for place in ranking] == sorted(votes, reverse=True)
        total = sum(votes) + tally["empty_lines"]
        quotients.append([Fraction(total, divisor) for divisor in range(1, size + 1)])

    order = count["seat_order"]
    taken = [quotients[taker][order[:turn].count(taker)] for turn, taker in enumerate(order)]
    assert taken == sorted(sum(quotients, []), reverse=True)[:SEATS]
    assert count["won"] == [order.count(number) for number in range(len(LIST_SIZES))]
    assert quotients[-1][0] / 3 > taken[-1], "the short list should have passed a seat on"


def close_early(admin, election, status=200):
    revision = admin.call("elections/overview", id=election)["revision"]
    return admin.call("closing/close_early", status, id=election, revision=revision)


def hold_election(relay):
    server = start_server(relay)
    try:
        admin = signed_in_admin()
        election, other_election = open_election(admin, ADDRESSES[:VOTERS]), open_election(admin, ADDRESSES)
        search = {"search": "number3999", "sort": "name"}
        assert admin.call("roll/list", id=other_election, query=search)["total"] == 11
        with concurrent.futures.ThreadPoolExecutor(8) as voters:
            list(voters.map(lambda number: vote(number, election, other_election), range(VOTERS)))

        # Every ballot that was accepted has to outlast a crash.
        server.kill()
        server.wait()
        server = start_server(relay)
        admin = signed_in_admin()
        refusal = close_early(admin, other_election, status=400)["message"]
        assert refusal.startswith(f"{ON_ROLL - VOTERS // 10:,} voters haven't voted"), refusal
        close_early(admin, election)
        count = admin.call("elections/overview", id=election)["phase"]["closed"]["count"]
    finally:
        server.terminate()
        server.wait()

    check_votes(count, [ballot_of(number) for number in range(VOTERS)])
    check_seats(count)


with socketserver.ThreadingTCPServer(("127.0.0.1", 0), MailRelay) as mail_relay:
    mail_relay.daemon_threads = True
    threading.Thread(target=mail_relay.serve_forever, daemon=True).start()
    hold_election(mail_relay)
