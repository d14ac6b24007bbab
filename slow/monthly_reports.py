#!/usr/bin/env python3
"""Takes three years of monthly full reports from the built server, and times the last.

The last month's preview and report each have two minutes, and have to agree. A clerk edits an open
list meanwhile, and each save has five seconds. Then each given part of that report is compared with
the month before. The busy factory has the most turnover that NOTES.md's promise covers.
"""
import argparse
import concurrent.futures
import os
import random
import sys
import threading

sys.path.insert(0, os.path.join(os.path.dirname(__file__), "..", "test"))
from harness.checks import check_history, check_preview, compare_all
from harness.factories import MONTH_AFTER, THREE_YEARS
from harness.factories import busy_sheets, group_of, line_names, ordinary_sheets
from harness.server import invite_auditor, lock, preview, running_server, take_report, timed

FACTORIES = {"ordinary": ordinary_sheets, "busy": busy_sheets}


def keep_editing(clerk, month, is_over):
    """Returns how long the slowest save took."""
    worker, slowest = clerk.call("workers/list", month=month)[0], 0
    while not is_over.wait(0.5):
        _, removing = timed(lambda: clerk.call("workers/remove", month=month, seen=worker))
        _, adding = timed(lambda: clerk.call("workers/add", month=month, typed=worker))
        slowest = max(slowest, removing, adding)
    return slowest


def time_last_report(admin, auditor, month, open_month):
    admin.call("months/start", month=open_month, copy_of=month)
    is_over = threading.Event()
    with concurrent.futures.ThreadPoolExecutor(1) as pool:
        editing = pool.submit(keep_editing, admin, open_month, is_over)
        try:
            previewed, preview_time = timed(lambda: preview(auditor, month))
            findings, report_time = timed(lambda: take_report(auditor, month))
        finally:
            is_over.set()

    print(f"The preview took {preview_time:.0f} s, and the report {report_time:.0f} s.")
    print(f"The clerk's slowest save took {editing.result():.2f} s.")
    check_preview(previewed, findings)
    assert preview_time < 120 and report_time < 120 and editing.result() < 5
    return findings


def audit(admin, sheets):
    auditor = invite_auditor(admin)
    parts = []
    for month in THREE_YEARS:
        lock(admin, month, sheets[month])
        if month == THREE_YEARS[-1]:
            findings = time_last_report(admin, auditor, month, open_month=MONTH_AFTER)
        else:
            findings = take_report(auditor, month)
        parts += [finding["part"] for finding in findings]
        print(f"{len(sheets[month])} workers, {month}: {len(findings)} parts.")

    groups = {part["ruling"]["number"]: group_of(sheets, part["ticks"]) for part in parts}
    last_ticks = {it["part"]["ruling"]["number"]: it["part"]["ticks"] for it in findings}
    groups |= compare_all(auditor, sheets, last_ticks)
    refusals = len(groups) - len(check_history(auditor, groups))
    print(f"Of {len(groups)} questions, {refusals} were refused.")


def main():
    parser = argparse.ArgumentParser(description=__doc__)
    parser.add_argument("workers", type=int)
    parser.add_argument("lines", type=int)
    parser.add_argument("factory", nargs="?", choices=FACTORIES, default="ordinary")
    options = parser.parse_args()
    make_sheets = FACTORIES[options.factory]
    with running_server() as admin:
        audit(admin, make_sheets(random.Random(1), options.workers, line_names(options.lines)))


if __name__ == "__main__":
    main()
