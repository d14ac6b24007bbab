#!/usr/bin/env python3
"""Runs the built server through three years of an audit of an ordinary factory.

Each month, an auditor asks for the factory, each grade, each line, and each grade on each line. No
question may fail, or take over five seconds.
"""
import argparse
import os
import random
import sys

sys.path.insert(0, os.path.join(os.path.dirname(__file__), "..", "test"))
from harness.checks import check_history
from harness.factories import GRADES, MONTH_AFTER, THREE_YEARS
from harness.factories import group_of, line_names, ordinary_sheets
from harness.server import invite_auditor, lock, running_server, timed


def questions_about(month, all_lines):
    ticks = [(all_lines, GRADES)] + [(all_lines, [grade]) for grade in GRADES]
    ticks += [([line], GRADES) for line in all_lines]
    ticks += [([line], [grade]) for line in all_lines for grade in GRADES]
    return [{"month": month, "lines": lines, "grades": grades} for lines, grades in ticks]


def audit(admin, worker_count, lines):
    sheets = ordinary_sheets(random.Random(1), worker_count, lines)
    auditor = invite_auditor(admin)
    groups = {}
    for month, workers in sheets.items():
        lock(admin, month, workers)
        slowest = 0
        for ticked in questions_about(month, lines)[: 1 if month == MONTH_AFTER else None]:
            if group := group_of(sheets, ticked):
                receipt, seconds = timed(lambda: auditor.call("desk/ask", ticked=ticked))
                number, slowest = receipt["number"], max(slowest, seconds)
                assert slowest < 5, f"Question {number} took {slowest:.2f} s."
                groups[number] = group
        print(f"{worker_count} workers, {month}: {number} questions, up to {slowest:.2f} s.")

    auditor_id = auditor.call("account/me")["id"]
    terms = auditor.call("history/details", auditor_id=auditor_id, number=number)["terms"]
    months_used = [term["entry"]["month"] for term in terms]
    assert THREE_YEARS[0] in months_used, "The newcomer was given away."
    refusals = len(groups) - len(check_history(auditor, groups))
    print(f"{worker_count} workers: {refusals} were refused.")


def main():
    parser = argparse.ArgumentParser(description=__doc__)
    parser.add_argument("workers", type=int)
    parser.add_argument("lines", type=int)
    options = parser.parse_args()
    with running_server() as admin:
        audit(admin, options.workers, line_names(options.lines))


if __name__ == "__main__":
    main()
