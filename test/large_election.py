#!/usr/bin/env python3
"""Holds an election with 100 seats and 13 lists on the built server, beside one with 40,000 on its roll.

Each voter joins with a mailed code and casts a ballot. The server is killed and started again, and
an early close has to match a count that's made here. So does an election with 2,000 paper sheets,
half of which come from voters who are on its roll by address.

With --full, which slow/full_turnout.sh passes, the roll then grows until it's too large to close early,
and the sheets are also counted with 40,000 online ballots and with that many.
"""
import collections
import concurrent.futures
import contextlib
import email
import http.client
import json
import os
import queue
import random
import shutil
import socketserver
import subprocess
import sys
import threading
import time
import uuid
from fractions import Fraction

PORT = int(os.environ["PORT"])
IS_FULL = sys.argv[1:] == ["--full"]

# An early close has to count each of these numbers of ballots. The second needs more memory than an
# ordinary request gets, and TOO_MANY need more than closing gets.
TURNOUTS = [40_000, 92_000] if IS_FULL else [1_000]
TOO_MANY = 136_000
OTHER_ROLL = 40_000
SHEETS = 2_000
SEATS = 100
LIST_SIZES = [100] * 12 + [2]  # The last earns more seats than it has candidates.
PASSWORD = "a-long-password"
ADDRESSES = [f"voter.number{number}@hospital.example.com" for number in range(TOO_MANY)]
BY_POST = [f"by.post{number}@hospital.example.com" for number in range(SHEETS // 2)]
OFFICER = "officer@example.com"
mailed_codes = {address: queue.SimpleQueue() for address in [*ADDRESSES, OFFICER]}


class MailRelay(socketserver.StreamRequestHandler):
    """Speaks enough SMTP to receive the codes."""

    def handle(self):
        self.wfile.write(b"220 ready\r\n")
        for command in self.rfile:
            if command.startswith(b"QUIT"):
                return self.wfile.write(b"221 bye\r\n")
            if command.startswith(b"DATA"):
                self.wfile.write(b"354 go on\r\n")
                data = b"".join(iter(self.rfile.__next__, b".\r\n"))
                mail = email.message_from_bytes(data)
                mailed_codes[mail["To"].strip("<>")].put(mail.get_payload(decode=True).split()[0].decode())
            self.wfile.write(b"250 ok\r\n")


class Browser:
    """Someone who comes through a proxy from their own address, since sign-ups are limited by that."""

    def __init__(self, number):
        self.headers = {
            "Content-Type": "application/json",
            "Origin": f"https://127.0.0.1:{PORT}",
            "X-Forwarded-For": f"10.{number >> 16}.{number >> 8 & 255}.{number & 255}",
        }

    def call(self, export, status=200, **arguments):
        connection = http.client.HTTPConnection("127.0.0.1", PORT, timeout=60)
        headers = self.headers | {"Idempotency-Key": str(uuid.uuid4())}
        connection.request("POST", f"/_calls/{export}", json.dumps(arguments), headers)
        reply = connection.getresponse()
        body = reply.read()
        connection.close()
        if cookie := reply.getheader("Set-Cookie"):
            self.headers["Cookie"] = cookie.split(";")[0]
        assert reply.status == status, (export, reply.status, body)
        return json.loads(body or "null")


@contextlib.contextmanager
def serving(relay, data):
    """Gives a signed-in admin. It ends in a crash, which all that was accepted has to outlast."""
    settings = {
        "DATA": data,
        "ADMIN_EMAIL": "admin@example.com",
        "ADMIN_PASSWORD": PASSWORD,
        "STET_BEHIND_PROXY": "https",
        "HOSTS": "127.0.0.1",
        "SMTP": f"127.0.0.1:{relay.server_address[1]}",
        "MAIL_FROM": "app@example.com",
        "SITE_URL": "https://app.example",
    }
    server = subprocess.Popen([os.environ["PROGRAM"]], env=os.environ | settings)
    try:
        yield signed_in_admin()
    finally:
        server.kill()
        server.wait()


def signed_in_admin():
    admin = Browser(TOO_MANY)
    for _ in range(600):
        try:
            admin.call("account/sign_in", email="admin@example.com", password=PASSWORD)
            return admin
        except ConnectionError:
            time.sleep(0.1)
    raise SystemExit("The server didn't start.")


def eight_at_a_time(work, items):
    with concurrent.futures.ThreadPoolExecutor(8) as pool:
        return list(pool.map(work, items))


def seconds_from_now(seconds):
    return time.strftime("%Y-%m-%dT%H:%M:%SZ", time.gmtime(time.time() + seconds))


def add_addresses(admin, election, addresses):
    assert admin.call("roll/add", id=election, pasted="\n".join(addresses)) == len(addresses)


def add_postal_voters(admin, election):
    """Adds one for each sheet, half of them by address, and one more whose envelope never comes."""
    lines = [f"p{number}\tPensioner {number}" for number in range(len(BY_POST), SHEETS + 1)]
    assert admin.call("roll/add_on_paper", id=election, pasted="\n".join(lines)) == len(lines)
    add_addresses(admin, election, BY_POST)


def draft_election(admin):
    election = admin.call("elections/create", details={"title": "Assembly", "seats": SEATS})
    for number, size in enumerate(LIST_SIZES):
        candidates = [{"id": place, "name": f"Candidate {number}.{place}"} for place in range(size)]
        entry = {"association": f"Union {number}", "short_name": f"U{number}", "candidates": candidates}
        admin.call("lists/add", id=election, list=entry)

    return election


def open_voting(admin, election, seconds):
    contest = admin.call("elections/overview", id=election)["contest"]
    admin.call("polls/open", id=election, seen=contest, closes_at=seconds_from_now(seconds))


# Each candidate is here twice, so that a sample can double them and no more.
POSSIBLE_VOTES = [
    {"list": number, "place": place} for number, size in enumerate(LIST_SIZES) for place in range(size)
] * 2


def ballot_of(seed):
    """Most are full, since those cost the most to save and to count."""
    dice = random.Random(seed)
    chosen = dice.choice([None, None, 12, 12, 12, *range(12)])
    lines = dice.choice([0, dice.randrange(SEATS), SEATS, SEATS, SEATS, SEATS])
    return {"list": chosen, "votes": dice.sample(POSSIBLE_VOTES, lines)}


def joined(number, address):
    browser = Browser(number)
    account = {"name": f"Voter {number}", "email": address, "password": PASSWORD}
    browser.call("account/join", **account, code=None)
    browser.call("account/join", **account, code=mailed_codes[address].get(timeout=60))
    return browser


def vote(number, election, other_election):
    voter = joined(number, ADDRESSES[number])

    # Some also cast two ballots that mustn't be counted.
    is_busy = number % 10 == 0 and number < OTHER_ROLL
    if is_busy:
        for id in (election, other_election):
            voter.call("voting/cast", id=id, replacing=0, ballot=ballot_of(TOO_MANY + number))
    voter.call("voting/cast", id=election, replacing=int(is_busy), ballot=ballot_of(number))


def check_votes(count, ballots):
    assert count["ballots"] == len(ballots)
    assert count["blank_ballots"] == ballots.count({"list": None, "votes": []}) > 0
    named = collections.Counter(
        (vote["list"], vote["place"]) for ballot in ballots for vote in ballot["votes"]
    )
    for number, size in enumerate(LIST_SIZES):
        own = [ballot for ballot in ballots if ballot["list"] == number]
        assert count["tallies"][number] == {
            "ballots": len(own),
            "empty_lines": sum(SEATS - len(ballot["votes"]) for ballot in own),
            "candidate_votes": [named[number, place] for place in range(size)],
        }


def check_seats(count):
    """Goes by a table of quotients. It compares averages and votes, since lots settle the ties."""
    quotients = []
    for tally, ranking, size in zip(count["tallies"], count["rankings"], LIST_SIZES, strict=True):
        votes = tally["candidate_votes"]
        assert sorted(ranking) == list(range(size))
        assert [votes[place] for place in ranking] == sorted(votes, reverse=True)
        total = sum(votes) + tally["empty_lines"]
        quotients.append([Fraction(total, divisor) for divisor in range(1, size + 1)])

    order = count["seat_order"]
    taken = [quotients[taker][order[:turn].count(taker)] for turn, taker in enumerate(order)]
    assert taken == sorted(sum(quotients, []), reverse=True)[:SEATS]
    assert count["won"] == [order.count(number) for number in range(len(LIST_SIZES))]
    assert quotients[-1][0] / 3 > taken[-1], "the short list should have passed a seat on"


def check_result(admin, election, turnout):
    count = admin.call("elections/overview", id=election)["phase"]["closed"]["count"]
    check_votes(count, [ballot_of(number) for number in range(turnout)])
    check_seats(count)


def close_early(admin, election, status=200):
    revision = admin.call("elections/overview", id=election)["revision"]
    return admin.call("closing/close_early", status, id=election, revision=revision)


def sheet_of(envelope):
    """Many break the limits, and some are spoiled."""
    dice = random.Random(f"sheet {envelope}")
    if envelope % 50 == 0:
        return "spoiled"
    names = dice.choices(dice.choice([POSSIBLE_VOTES, POSSIBLE_VOTES[:80]]), k=dice.choice([0, 60, 100, 130]))
    return {"marked": {"list": dice.choice([None, 12, 12, 12, 12, *range(12)]), "votes": names}}


def after_striking(marks):
    names = marks["votes"]
    left = [name for line, name in enumerate(names) if names[:line].count(name) < 2]
    return {"list": marks["list"], "votes": left[:SEATS]}


def wait_for(admin, election, phase):
    for _ in range(1_500):
        overview = admin.call("elections/overview", id=election)
        if phase in overview["phase"]:
            return overview
        time.sleep(0.1)
    raise SystemExit(f"The election never got to {phase}.")


def appoint_officer(admin):
    joined(TOO_MANY + 1, OFFICER)
    [account] = [person for person in admin.call("people/list") if person["email"] == OFFICER]
    admin.call("people/set_role", id=account["id"], role="officer")


def enter_envelopes(officers, election):
    """Both officers work at once. Returns the number that each envelope's sheet was given."""

    def enter(envelope):
        officer = officers[envelope % 2]
        voter = BY_POST[envelope] if envelope < len(BY_POST) else f"P{envelope}"
        officer.call("ticks/set", id=election, address_or_number=voter, has_come=True)
        return officer.call("sheets/enter", id=election, written=sheet_of(envelope))

    numbers = eight_at_a_time(enter, range(SHEETS))
    assert sorted(numbers) == list(range(1, SHEETS + 1))
    return numbers


def check_ticks(admin, election, turnout):
    last_page = admin.call("ticks/list", id=election, query={"page": SHEETS})
    assert (last_page["total"], last_page["rows"][-1]["address_or_number"]) == (SHEETS + 1, max(BY_POST))
    if turnout:  # Someone who has voted online is refused.
        admin.call("ticks/set", 400, id=election, address_or_number=ADDRESSES[0], has_come=True)


def check_sheet_search(admin, election, numbers):
    [found] = admin.call("sheets/list", id=election, query={"search": "1,500"})["rows"]
    assert (found["number"], found["written"]) == (1_500, sheet_of(numbers.index(1_500)))


def amend_sheets(admin, election, numbers):
    """Each odd sheet is corrected and put back, and each fourth is deleted and entered anew."""

    def amend(envelope):
        written, number = sheet_of(envelope), numbers[envelope]
        if number % 2 == 1:
            other = {"marked": {"list": None, "votes": []}} if written == "spoiled" else "spoiled"
            for revision, version in enumerate([other, written]):
                admin.call("sheets/correct", id=election, number=number, revision=revision, written=version)
        elif number % 4 == 0:
            admin.call("sheets/delete", id=election, number=number, revision=0)
            for _ in range(2):  # The second is a retry, which saves nothing.
                admin.call("sheets/enter", id=election, written=written, dialog_attempt=envelope)

    eight_at_a_time(amend, range(SHEETS))


def check_progress(progress):
    """This is the second officer's, who made half the ticks and sheets, and amended none."""
    assert progress["corrected"] == list(range(1, SHEETS + 1, 2))
    assert progress["deleted"] == list(range(4, SHEETS + 1, 4))
    assert progress["own_changes"] == SHEETS


def check_paper_result(overview, turnout):
    outcome = overview["phase"]["closed"]
    marked = [after_striking(sheet["marked"]) for sheet in map(sheet_of, range(SHEETS)) if sheet != "spoiled"]
    check_votes(outcome["count"], [ballot_of(number) for number in range(turnout)] + marked)
    check_seats(outcome["count"])
    assert (overview["ballots"], overview["voters"]) == (turnout + SHEETS, turnout + SHEETS + 1)
    assert (outcome["paper"]["sheets"], outcome["paper"]["spoiled"]) == (SHEETS, SHEETS - len(marked))


def count_paper(admin, election, turnout):
    """Takes an election with `turnout` online ballots from its closing time to its result."""
    officer = Browser(TOO_MANY + 1)
    officer.call("account/sign_in", email=OFFICER, password=PASSWORD)
    wait_for(admin, election, "counting")

    numbers = enter_envelopes([admin, officer], election)
    check_ticks(admin, election, turnout)
    check_sheet_search(admin, election, numbers)

    amend_sheets(admin, election, numbers)
    progress = officer.call("signing/progress", id=election)
    check_progress(progress)

    for signer in (admin, officer):
        signer.call("signing/sign", id=election, revision=progress["revision"])
    check_paper_result(wait_for(admin, election, "closed"), turnout)


def raise_turnout(admin, election, other_election, turnout):
    """Keeps the closing time two minutes ahead, so that it's never long to wait for."""
    for first in range(admin.call("elections/overview", id=election)["ballots"], turnout, 1_000):
        admin.call("roll/add", id=election, pasted="\n".join(ADDRESSES[first : first + 1_000]))
        admin.call("polls/extend", id=election, closes_at=seconds_from_now(120))
        eight_at_a_time(lambda number: vote(number, election, other_election), range(first, first + 1_000))


def copy_with_paper_voters(relay, election, turnout):
    with serving(relay, shutil.copytree("data", f"paper-{turnout}")) as admin:
        add_postal_voters(admin, election)


def hold_election(relay):
    with serving(relay, "data") as admin:
        appoint_officer(admin)
        by_post = draft_election(admin)
        add_postal_voters(admin, by_post)
        open_voting(admin, by_post, seconds=5)
        count_paper(admin, by_post, turnout=0)

        other_election = draft_election(admin)
        add_addresses(admin, other_election, ADDRESSES[:OTHER_ROLL])
        open_voting(admin, other_election, seconds=86_400)
        search = {"search": "number3999", "sort": "name"}
        assert admin.call("roll/list", id=other_election, query=search)["total"] == 11

        election = draft_election(admin)
        add_addresses(admin, election, ADDRESSES[:1])
        open_voting(admin, election, seconds=60)

    for turnout in TURNOUTS:
        with serving(relay, "data") as admin:
            raise_turnout(admin, election, other_election, turnout)

        if IS_FULL and turnout == TURNOUTS[0]:
            copy_with_paper_voters(relay, election, turnout)

        # This closes a copy, so that the election can go on.
        with serving(relay, shutil.copytree("data", f"data-{turnout}")) as admin:
            missing = OTHER_ROLL - min(turnout, OTHER_ROLL) // 10
            refusal = close_early(admin, other_election, status=400)
            assert refusal["message"].startswith(f"{missing:,} voters haven't voted"), refusal
            close_early(admin, election)
            check_result(admin, election, turnout)
            assert admin.call("roll/list", id=election, query={"filter": "added_at:late"})["total"] == turnout - 1

    if IS_FULL:
        with serving(relay, "data") as admin:
            raise_turnout(admin, election, other_election, TOO_MANY)

        copy_with_paper_voters(relay, election, TOO_MANY)
        with serving(relay, "data") as admin:
            close_early(admin, election, status=413)
            assert "open" in admin.call("elections/overview", id=election)["phase"]
            time.sleep(130)
            check_result(admin, election, TOO_MANY)

        for turnout in (TURNOUTS[0], TOO_MANY):
            with serving(relay, f"paper-{turnout}") as admin:
                count_paper(admin, election, turnout)


with socketserver.ThreadingTCPServer(("127.0.0.1", 0), MailRelay) as mail_relay:
    mail_relay.daemon_threads = True
    threading.Thread(target=mail_relay.serve_forever, daemon=True).start()
    hold_election(mail_relay)
