#!/usr/bin/env python3
"""Asks the built server about random halves of the lines, until the desk gives up on a question.

This measures README.md's limits. Pass the numbers of workers, lines and months.
"""
import json
import random
import sys
import time
import urllib.error

from ordinary_audit import GRADES, LINES, MONTHS, make_sheets
from ordinary_audit import invite_auditor, lock, running_server, sign_in, wait_for

with running_server():
    rng = random.Random(1)
    sheets, months = make_sheets(rng), MONTHS[: int(sys.argv[3])]
    admin = wait_for(lambda: sign_in("admin@example.com"))
    for month in months:
        lock(admin, month, sheets[month])

    auditor = invite_auditor(admin)
    slowest = 0
    for count in range(1, 3001):
        lines, grades = rng.sample(LINES, len(LINES) // 2), rng.sample(GRADES, rng.randint(1, 4))
        ticked = {"month": rng.choice(months), "lines": lines, "grades": grades}
        started = time.monotonic()
        try:
            receipt = auditor.call("desk/ask", ticked=ticked)
        except urllib.error.HTTPError as error:
            assert json.load(error)["message"].startswith("The desk couldn't test this question")
            assert len(auditor.call("history/list")) == receipt["number"]
            print(f"It gave up on question {count}, after {time.monotonic() - started:.2f} s.")
            break

        slowest = max(slowest, time.monotonic() - started)
        if count % 100 == 0:
            print(f"{count} questions, up to {slowest:.2f} s.")
    print(f"The slowest that it decided took {slowest:.2f} s.")
