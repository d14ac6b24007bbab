#!/usr/bin/env python3
"""Runs the built server through three years of an audit. Pass the numbers of workers and lines.

Each month, 3% of the workers are replaced and 2% change line. An auditor then asks for the factory,
each grade, each line, and each grade on each line. No question may fail, or take over five seconds.
"""
import os
import random
import sys
import time

sys.path.insert(0, os.path.join(os.path.dirname(__file__), "..", "test"))
from large_factory import GRADES, Worker, check, group_of, invite_auditor, lock
from large_factory import running_server, sign_in, wait_for

WORKER_COUNT = int(sys.argv[1])
LINES = [f"Line {number + 1}" for number in range(int(sys.argv[2]))]
MONTHS = [f"{2022 + month // 12}-{month % 12 + 1:02}" for month in range(37)]


def hire(rng):
    return Worker(rng.choice(LINES), rng.choice(GRADES), rng.randint(12_500, 22_000))


def make_sheets(rng):
    sheets = {MONTHS[0]: {f"K-{number}": hire(rng) for number in range(WORKER_COUNT)}}
    for earlier, month in zip(MONTHS, MONTHS[1:-1]):
        workers = sheets[month] = dict(sheets[earlier])
        changed = rng.sample(list(workers), WORKER_COUNT * 5 // 100)
        for i, card in enumerate(changed):
            worker = workers.pop(card)
            if i < WORKER_COUNT * 3 // 100:
                workers[f"{month}-{i}"] = hire(rng)
            else:
                others = [line for line in LINES if line != worker.line]
                workers[card] = worker._replace(line=rng.choice(others))

    # After the three years, the first month's workers all come back, with one newcomer.
    sheets[MONTHS[-1]] = sheets[MONTHS[0]] | {"NEW": hire(rng)}
    return sheets


def questions_about(month):
    ticks = [(LINES, GRADES)] + [(LINES, [grade]) for grade in GRADES]
    ticks += [([line], GRADES) for line in LINES]
    ticks += [([line], [grade]) for line in LINES for grade in GRADES]
    return [{"month": month, "lines": lines, "grades": grades} for lines, grades in ticks]


def audit():
    sheets = make_sheets(random.Random(1))
    admin = wait_for(lambda: sign_in("admin@example.com"))
    auditor = invite_auditor(admin)
    groups = {}
    for month, workers in sheets.items():
        lock(admin, month, workers)
        slowest = 0
        for ticked in questions_about(month)[: 1 if month == MONTHS[-1] else None]:
            if group := group_of(sheets, ticked):
                started = time.monotonic()
                number = auditor.call("desk/ask", ticked=ticked)["number"]
                slowest = max(slowest, time.monotonic() - started)
                assert slowest < 5, f"Question {number} took {slowest:.2f} s."
                groups[number] = group
        print(f"{WORKER_COUNT} workers, {month}: {number} questions, up to {slowest:.2f} s.")

    auditor_id = auditor.call("account/me")["id"]
    terms = auditor.call("history/details", auditor_id=auditor_id, number=number)["terms"]
    assert MONTHS[0] in [term["entry"]["month"] for term in terms], "The newcomer was given away."
    print(f"{WORKER_COUNT} workers: {len(groups) - len(check(auditor, groups))} were refused.")


if __name__ == "__main__":
    with running_server():
        audit()
