#!/usr/bin/env python3
"""Asks the built server about random halves of the lines, until the desk gives up on a question.

This measures README.md's limits. It stops by itself after 3,000 questions.
"""
import argparse
import json
import os
import random
import sys
import time
import urllib.error

sys.path.insert(0, os.path.join(os.path.dirname(__file__), "..", "test"))
from harness.factories import GRADES, THREE_YEARS, line_names, ordinary_sheets
from harness.server import invite_auditor, lock, running_server


def audit(admin, worker_count, all_lines, months):
    rng = random.Random(1)
    sheets = ordinary_sheets(rng, worker_count, all_lines)
    for month in months:
        lock(admin, month, sheets[month])

    auditor = invite_auditor(admin)
    slowest = 0
    for count in range(1, 3001):
        lines = rng.sample(all_lines, len(all_lines) // 2)
        grades = rng.sample(GRADES, rng.randint(1, 4))
        ticked = {"month": rng.choice(months), "lines": lines, "grades": grades}
        started = time.monotonic()
        try:
            receipt = auditor.call("desk/ask", ticked=ticked)
        except urllib.error.HTTPError as error:
            assert json.load(error)["message"].startswith("The desk couldn't test this question")
            assert len(auditor.call("history/list")) == receipt["number"]
            print(f"It gave up on question {count}, after {time.monotonic() - started:.2f} s.")
            break

        slowest = max(slowest, time.monotonic() - started)
        if count % 100 == 0:
            print(f"{count} questions, up to {slowest:.2f} s.")
    print(f"The slowest that it decided took {slowest:.2f} s.")


def main():
    parser = argparse.ArgumentParser(description=__doc__)
    parser.add_argument("workers", type=int)
    parser.add_argument("lines", type=int)
    parser.add_argument("months", type=int, choices=range(1, 37), metavar="months")
    options = parser.parse_args()
    with running_server() as admin:
        audit(admin, options.workers, line_names(options.lines), THREE_YEARS[: options.months])


if __name__ == "__main__":
    main()
