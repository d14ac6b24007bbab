#!/usr/bin/env python3
"""Runs the built server on a factory of 5,000 workers, over three months.

An auditor sends questions four at a time. Each total is compared with the wage sheets, and each
refusal's explanation is followed, to see that it does leave one worker.

To measure it by hand, pass the number of questions, and then "tangled" for random ticks.
"""
import collections
import concurrent.futures
import http.cookiejar
import json
import os
import random
import re
import subprocess
import sys
import time
import urllib.request
import uuid

URL = os.environ["URL"]
PASSWORD = "a-long-test-password"
MONTHS = ["2024-01", "2024-02", "2024-03"]
LINES = [f"Line {number}" for number in range(1, 41)]
GRADES = [1, 2, 3, 4]

Worker = collections.namedtuple("Worker", "line grade pay")


class Client:
    def __init__(self):
        cookies = urllib.request.HTTPCookieProcessor(http.cookiejar.CookieJar())
        self.opener = urllib.request.build_opener(cookies, urllib.request.ProxyHandler({}))

    def call(self, export, **arguments):
        headers = {
            "content-type": "application/json",
            "idempotency-key": str(uuid.uuid4()),
            "origin": URL,
        }
        body = json.dumps(arguments).encode()
        request = urllib.request.Request(f"{URL}/_calls/{export}", body, headers)
        with self.opener.open(request, timeout=60) as reply:
            return json.loads(reply.read() or "null")


def wait_for(attempt):
    for _ in range(300):
        try:
            return attempt()
        except (OSError, IndexError):
            time.sleep(0.1)
    return attempt()


def sign_in(email):
    client = Client()
    client.call("account/sign_in", email=email, password=PASSWORD)
    return client


def invite_auditor(admin):
    admin.call("people/invite", name="Ann", email="ann@example.com", role="auditor")
    code = wait_for(lambda: re.findall(r"/reset#([\w-]+)", open("server.log").read())[0])
    Client().call("reset/set_password", code=code, password=PASSWORD)
    return sign_in("ann@example.com")


def make_sheets(rng):
    """Each line has one worker in grade 1. A twentieth of the workers leave each month."""
    places = [(line, 1) for line in LINES]
    places += [(rng.choice(LINES), rng.choice(GRADES[1:])) for _ in range(5000 - len(places))]
    cards = [f"K-{number}" for number in range(len(places))]
    sheets = {}
    for month in MONTHS:
        cards = [f"{month}-{i}" if rng.random() < 0.05 else card for i, card in enumerate(cards)]
        sheets[month] = {
            card: Worker(line, grade, rng.randint(12_500, 22_000))
            for card, (line, grade) in zip(cards, places)
        }
    return sheets


def lock(admin, month, workers):
    rows = [f"{card},Worker,{it.line},{it.grade},{it.pay}" for card, it in workers.items()]
    admin.call("months/start", month=month, copy_of=None)
    admin.call("wage_sheet/add", month=month, sheet="\n".join(["card,name,line,grade,pay"] + rows))
    admin.call("months/lock", seen=admin.call("months/summary", month=month))


def make_question(rng, is_tangled):
    lines = rng.sample(LINES, 20 if is_tangled else rng.choice([1, 1, 2, 40]))
    grades = rng.sample(GRADES, rng.randint(1, 4))
    return {"month": rng.choice(MONTHS), "lines": lines, "grades": grades}


def group_of(sheets, ticked):
    return {
        card: worker.pay
        for card, worker in sheets[ticked["month"]].items()
        if worker.line in ticked["lines"] and worker.grade in ticked["grades"]
    }


def check(auditor, groups):
    """Returns how many questions were refused."""
    auditor_id = auditor.call("account/me")["id"]
    refusals = 0
    for number, group in groups.items():
        details = auditor.call("history/details", auditor_id=auditor_id, number=number)
        if not details["terms"]:
            assert details["entry"]["total"] == sum(group.values()), details
            continue

        counted = collections.Counter()
        for term in details["terms"]:
            for card in groups[term["entry"]["number"]]:
                counted[card] += int(term["times"])
        assert sum(times != 0 for times in counted.values()) == 1, details
        assert details["entry"].get("total") is None, details
        refusals += 1
    return refusals


def audit(question_count, is_tangled):
    rng = random.Random(1)
    sheets = make_sheets(rng)
    admin = wait_for(lambda: sign_in("admin@example.com"))
    for month, workers in sheets.items():
        lock(admin, month, workers)

    auditor = invite_auditor(admin)
    questions = [make_question(rng, is_tangled) for _ in range(question_count)]
    with concurrent.futures.ThreadPoolExecutor(4) as pool:
        receipts = list(pool.map(lambda it: auditor.call("desk/ask", ticked=it), questions[:-5]))

    # The last few go one at a time, to be timed.
    slowest = 0
    for ticked in questions[-5:]:
        started = time.monotonic()
        receipts.append(auditor.call("desk/ask", ticked=ticked))
        slowest = max(slowest, time.monotonic() - started)

    groups = {it["number"]: group_of(sheets, ticked) for it, ticked in zip(receipts, questions)}
    assert sorted(groups) == list(range(1, len(groups) + 1))
    refusals = check(auditor, groups)
    assert is_tangled or 0 < refusals < len(groups) / 2
    print(f"{len(groups)} questions, {refusals} refused. The last took up to {slowest:.2f} s.")


def main():
    settings = {"ADMIN_EMAIL": "admin@example.com", "ADMIN_PASSWORD": PASSWORD, "SMTP": "log"}
    with open("server.log", "w") as log:
        server = subprocess.Popen(
            [os.environ["PROGRAM"]], env=os.environ | settings, stdout=log, stderr=log
        )
        try:
            audit(int(sys.argv[1]) if len(sys.argv) > 1 else 100, "tangled" in sys.argv)
        finally:
            server.terminate()
            server.wait()


main()
