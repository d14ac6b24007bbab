#!/usr/bin/env python3
"""Runs the built server on a factory of 5,000 workers, over three months that span a new year.

An auditor sends questions four at a time, previews and takes a full report, and compares some of
their answers with the month before. Each total is checked against the wage sheets, and each
refusal's explanation is followed, to see that it does leave one worker. Then all the totals that
were given are put together, to see that they don't.

To measure it by hand, pass the number of questions. Add "tangled" for random ticks, or "year" for
twelve months.
"""
import collections
import concurrent.futures
import contextlib
import fractions
import http.cookiejar
import json
import os
import random
import re
import subprocess
import sys
import time
import urllib.request
import uuid

URL = os.environ["URL"]
PASSWORD = "a-long-test-password"
YEAR = [f"{2023 + month // 12}-{month % 12 + 1:02}" for month in range(10, 22)]
MONTHS = YEAR if "year" in sys.argv else YEAR[:3]
LINES = [f"Line {number}" for number in range(1, 41)]
GRADES = [1, 2, 3, 4]

Worker = collections.namedtuple("Worker", "line grade pay")


class Client:
    def __init__(self):
        cookies = urllib.request.HTTPCookieProcessor(http.cookiejar.CookieJar())
        self.opener = urllib.request.build_opener(cookies, urllib.request.ProxyHandler({}))

    def call(self, export, **arguments):
        headers = {
            "content-type": "application/json",
            "idempotency-key": str(uuid.uuid4()),
            "origin": URL,
        }
        body = json.dumps(arguments).encode()
        request = urllib.request.Request(f"{URL}/_calls/{export}", body, headers)
        with self.opener.open(request, timeout=60) as reply:
            return json.loads(reply.read() or "null")


def wait_for(attempt):
    for _ in range(300):
        try:
            return attempt()
        except (OSError, IndexError):
            time.sleep(0.1)
    return attempt()


def sign_in(email):
    client = Client()
    client.call("account/sign_in", email=email, password=PASSWORD)
    return client


def invite_auditor(admin):
    admin.call("people/invite", name="Ann", email="ann@example.com", role="auditor")
    code = wait_for(lambda: re.findall(r"/reset#([\w-]+)", open("server.log").read())[0])
    Client().call("reset/set_password", code=code, password=PASSWORD)
    return sign_in("ann@example.com")


def make_sheets(rng):
    """Each line has one worker in grade 1. A twentieth of the workers leave each month."""
    places = [(line, 1) for line in LINES]
    places += [(rng.choice(LINES), rng.choice(GRADES[1:])) for _ in range(5000 - len(places))]
    cards = [f"K-{number}" for number in range(len(places))]
    sheets = {}
    for month in MONTHS:
        cards = [f"{month}-{i}" if rng.random() < 0.05 else card for i, card in enumerate(cards)]
        sheets[month] = {
            card: Worker(line, grade, rng.randint(12_500, 22_000))
            for card, (line, grade) in zip(cards, places)
        }
    return sheets


def lock(admin, month, workers):
    rows = [f"{card},Worker,{it.line},{it.grade},{it.pay}" for card, it in workers.items()]
    admin.call("months/start", month=month, copy_of=None)
    admin.call("wage_sheet/add", month=month, sheet="\n".join(["card,name,line,grade,pay"] + rows))
    admin.call("months/lock", seen=admin.call("months/summary", month=month))


def make_question(rng, is_tangled):
    lines = rng.sample(LINES, 20 if is_tangled else rng.choice([1, 1, 2, 40]))
    grades = rng.sample(GRADES, rng.randint(1, 4))
    return {"month": rng.choice(MONTHS), "lines": lines, "grades": grades}


def make_ambush():
    """Returns questions to ask first, and others that give someone away if those are forgotten."""

    def ticks(month, lines, grades):
        return {"month": month, "lines": lines, "grades": grades}

    # A line, less all but its one worker in grade 1. Then three of those workers, two at a time.
    a, b, c, d = LINES[:4]
    first = [ticks(MONTHS[0], [a], GRADES), ticks(MONTHS[0], [b, c], [1])]
    first.append(ticks(MONTHS[1], [c, d], [1]))
    return first, [ticks(MONTHS[0], [a], GRADES[1:]), ticks(MONTHS[2], [b, d], [1])]


def group_of(sheets, ticked):
    return {
        card: worker.pay
        for card, worker in sheets[ticked["month"]].items()
        if worker.line in ticked["lines"] and worker.grade in ticked["grades"]
    }


def preview(auditor, month):
    """Returns the parts of a full report's preview, calling the server as the page does."""
    so_far = {"history_size": 0, "verdicts": []}
    while True:
        reply = auditor.call("reports/preview", month=month, kind="full", so_far=so_far)
        if all(part.get("ruling") for part in reply["parts"]):
            return reply["parts"]
        so_far = reply["progress"]


def take_report(auditor, month):
    """Returns a full report's findings. Like the page, it reads them again after each question."""
    while True:
        has_asked = auditor.call("reports/ask_next", month=month, kind="full")
        report = auditor.call("reports/read", month=month, kind="full")
        if not has_asked:
            return report["findings"]


def verdicts(parts):
    return [(part["ticks"], part["ruling"]["is_given"]) for part in parts]


def check(auditor, groups):
    """Returns the groups whose totals were given."""
    auditor_id = auditor.call("account/me")["id"]
    answered = {}
    for number, group in sorted(groups.items()):
        details = auditor.call("history/details", auditor_id=auditor_id, number=number)
        if not details["terms"]:
            assert details["entry"]["total"] == sum(group.values()), details
            answered[number] = group
            continue

        counted = collections.Counter()
        for term in details["terms"]:
            used = term["entry"]["number"]
            assert used == number or used in answered, details
            for card in groups[used]:
                counted[card] += int(term["times"])
        assert sum(times != 0 for times in counted.values()) == 1, details
        assert details["entry"].get("total") is None, details
    return list(answered.values())


def check_report(auditor, sheets, month):
    """Returns each part's group, by its question's number."""
    minimums = {grade: 17_000 + 100 * grade for grade in GRADES}
    for grade, amount in minimums.items():
        minimum = {"grade": grade, "first_month": MONTHS[0], "amount": amount}
        auditor.call("minimums/enter", minimum=minimum)

    previewed, findings = preview(auditor, month), take_report(auditor, month)
    assert verdicts(previewed) == verdicts(finding["part"] for finding in findings)
    groups = {}
    for finding in findings:
        ruling, standing = finding["part"]["ruling"], finding.get("standing")
        group = groups[ruling["number"]] = group_of(sheets, finding["part"]["ticks"])
        total, due = sum(group.values()), sum(minimums[sheets[month][card].grade] for card in group)
        if not ruling["is_given"]:
            assert finding.get("total") is None and standing is None, finding
        elif total < due:
            assert finding["total"] == total, finding
            assert standing == {"short": [due, due - total]}, finding
        else:
            assert finding["total"] == total and standing == {"reached": due}, finding
    return groups


def compare_all(auditor, sheets, ticks_by_number):
    """Compares each of these questions that can be. Returns the earlier groups, by number."""
    auditor_id, months = auditor.call("account/me")["id"], sorted(sheets)
    groups, slowest = {}, 0
    for number, ticked in ticks_by_number.items():
        if auditor.call("history/details", auditor_id=auditor_id, number=number)["can_compare"]:
            started = time.monotonic()
            earlier = auditor.call("comparisons/ask", auditor_id=auditor_id, number=number)
            slowest = max(slowest, time.monotonic() - started)
            assert earlier["month"] == months[months.index(ticked["month"]) - 1], earlier
            groups[earlier["number"]] = group_of(sheets, ticked | {"month": earlier["month"]})

    assert groups
    print(f"{len(groups)} comparisons took up to {slowest:.2f} s each.")
    return groups


def exposed_by(groups):
    """Returns the cards whose pay follows from these groups' totals.

    This is the textbook's reduced row echelon form, in exact fractions, and shares nothing with
    the server's. A worker's pay follows just if one of its rows has only them.
    """
    memberships = collections.defaultdict(list)
    for position, group in enumerate(groups):
        for card in group:
            memberships[card].append(position)

    # Workers who are in just the same groups share a column, and hide each other.
    alike = collections.defaultdict(list)
    for card, membership in memberships.items():
        alike[tuple(membership)].append(card)
    cards_of = {cards[0]: cards for cards in alike.values()}

    rows = {}  # by pivot
    for group in groups:
        row = {card: fractions.Fraction(1) for card in group if card in cards_of}
        for pivot in [card for card in row if card in rows]:
            subtract(row, row[pivot], rows[pivot])
        if not row:
            continue
        pivot, scale = next(iter(row.items()))
        row = {card: count / scale for card, count in row.items()}
        for other in rows.values():
            if pivot in other:
                subtract(other, other[pivot], row)
        rows[pivot] = row
    return [pivot for pivot, row in rows.items() if len(row) == len(cards_of[pivot]) == 1]


def subtract(row, times, other):
    for card, count in other.items():
        row[card] = row.get(card, 0) - times * count
        if row[card] == 0:
            del row[card]


assert exposed_by(["abc", "ab"]) == ["c"]
assert sorted(exposed_by(["ab", "bc", "ac"])) == ["a", "b", "c"]
assert exposed_by(["ab", "bc", "cd", "ad"]) == exposed_by(["abcd", "ab"]) == []


def audit(question_count, is_tangled):
    rng = random.Random(1)
    sheets = make_sheets(rng)
    admin = wait_for(lambda: sign_in("admin@example.com"))
    for month, workers in sheets.items():
        lock(admin, month, workers)

    auditor = invite_auditor(admin)
    first, last = make_ambush()
    questions = first + [make_question(rng, is_tangled) for _ in range(question_count)] + last
    with concurrent.futures.ThreadPoolExecutor(4) as pool:
        receipts = list(pool.map(lambda it: auditor.call("desk/ask", ticked=it), questions[:-5]))

    # The last few go one at a time, to be timed.
    slowest = 0
    for ticked in questions[-5:]:
        started = time.monotonic()
        receipts.append(auditor.call("desk/ask", ticked=ticked))
        slowest = max(slowest, time.monotonic() - started)

    groups = {it["number"]: group_of(sheets, ticked) for it, ticked in zip(receipts, questions)}
    if not is_tangled:
        groups |= check_report(auditor, sheets, MONTHS[-1])
        asked = {it["number"]: ticked for it, ticked in zip(receipts[:60], questions)}
        groups |= compare_all(auditor, sheets, asked)
    assert sorted(groups) == list(range(1, len(groups) + 1))
    answered = check(auditor, groups)
    exposed = exposed_by(answered)
    assert not exposed, f"The totals that were given reveal the pay of {exposed}."

    refusals = len(groups) - len(answered)
    assert is_tangled or 0 < refusals < len(groups) / 2
    print(f"{len(groups)} questions, {refusals} refused. The last took up to {slowest:.2f} s.")


@contextlib.contextmanager
def running_server():
    settings = {"ADMIN_EMAIL": "admin@example.com", "ADMIN_PASSWORD": PASSWORD, "SMTP": "log"}
    with open("server.log", "w") as log:
        server = subprocess.Popen(
            [os.environ["PROGRAM"]], env=os.environ | settings, stdout=log, stderr=log
        )
        try:
            yield
        finally:
            server.terminate()
            server.wait()


if __name__ == "__main__":
    with running_server():
        audit(int(sys.argv[1]) if len(sys.argv) > 1 else 100, "tangled" in sys.argv)
