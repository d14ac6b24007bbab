#!/usr/bin/env python3
"""Takes three years of monthly full reports from the built server, and times the last.

Pass the numbers of workers and lines. The last month's preview and report each have two minutes,
and have to agree. A clerk edits an open list meanwhile, and each save has five seconds. Then
each given part of that report is compared with the month before.

Add "busy" for the most turnover that NOTES.md's promise covers, in seven uneven grades.
"""
import concurrent.futures
import random
import sys
import threading
import time

from ordinary_audit import LINES, MONTHS, WORKER_COUNT, make_sheets
from large_factory import Worker, check, compare_all, group_of, invite_auditor, lock, preview
from large_factory import running_server, sign_in, take_report, verdicts, wait_for


def make_busy_sheets(rng):
    """Each month, 6% of the workers are replaced, and 10% move to a random line."""

    def hire():
        [grade] = rng.choices(range(1, 8), weights=[1, 3, 12, 20, 16, 18, 30])
        return Worker(rng.choice(LINES), grade, rng.randint(12_500, 22_000))

    sheets = {MONTHS[0]: {f"K-{number}": hire() for number in range(WORKER_COUNT)}}
    for earlier, month in zip(MONTHS, MONTHS[1:36]):
        workers = sheets[month] = dict(sheets[earlier])
        for i, card in enumerate(rng.sample(list(workers), WORKER_COUNT * 16 // 100)):
            worker = workers.pop(card)
            if i < WORKER_COUNT * 6 // 100:
                workers[f"{month}-{i}"] = hire()
            else:
                workers[card] = worker._replace(line=rng.choice(LINES))
    return sheets


def keep_editing(clerk, month, is_over):
    """Returns how long the slowest save took."""
    worker, slowest = clerk.call("workers/list", month=month)[0], 0
    while not is_over.wait(0.5):
        started = time.monotonic()
        clerk.call("workers/remove", month=month, seen=worker)
        removed = time.monotonic()
        clerk.call("workers/add", month=month, typed=worker)
        slowest = max(slowest, removed - started, time.monotonic() - removed)
    return slowest


def timed(work):
    started = time.monotonic()
    return work(), time.monotonic() - started


def time_last_report(admin, auditor, month, open_month):
    admin.call("months/start", month=open_month, copy_of=month)
    is_over = threading.Event()
    with concurrent.futures.ThreadPoolExecutor(1) as pool:
        editing = pool.submit(keep_editing, admin, open_month, is_over)
        try:
            previewed, preview_time = timed(lambda: preview(auditor, month))
            findings, report_time = timed(lambda: take_report(auditor, month))
        finally:
            is_over.set()

    print(f"The preview took {preview_time:.0f} s, and the report {report_time:.0f} s.")
    print(f"The clerk's slowest save took {editing.result():.2f} s.")
    assert verdicts(previewed) == verdicts(finding["part"] for finding in findings)
    assert preview_time < 120 and report_time < 120 and editing.result() < 5
    return findings


def audit():
    sheets = (make_busy_sheets if "busy" in sys.argv else make_sheets)(random.Random(1))
    admin = wait_for(lambda: sign_in("admin@example.com"))
    auditor = invite_auditor(admin)
    parts = []
    for month in MONTHS[:36]:
        lock(admin, month, sheets[month])
        if month == MONTHS[35]:
            findings = time_last_report(admin, auditor, month, open_month=MONTHS[36])
        else:
            findings = take_report(auditor, month)
        parts += [finding["part"] for finding in findings]
        print(f"{WORKER_COUNT} workers, {month}: {len(findings)} parts.")

    groups = {part["ruling"]["number"]: group_of(sheets, part["ticks"]) for part in parts}
    last_ticks = {it["part"]["ruling"]["number"]: it["part"]["ticks"] for it in findings}
    groups |= compare_all(auditor, sheets, last_ticks)
    print(f"Of {len(groups)} questions, {len(groups) - len(check(auditor, groups))} were refused.")


if __name__ == "__main__":
    with running_server():
        audit()
