#!/usr/bin/env python3
"""Asks the built server about random halves of the lines, until the desk gives up on a question.

This measures README.md's limits. It takes "year" as test/large_factory.py does.
"""
import json
import os
import random
import sys
import time
import urllib.error

sys.path.insert(0, os.path.join(os.path.dirname(__file__), "..", "test"))
from large_factory import invite_auditor, lock, make_question, make_sheets
from large_factory import running_server, sign_in, wait_for

with running_server():
    rng = random.Random(1)
    admin = wait_for(lambda: sign_in("admin@example.com"))
    for month, workers in make_sheets(rng).items():
        lock(admin, month, workers)

    auditor = invite_auditor(admin)
    slowest = 0
    for count in range(1, 3001):
        started = time.monotonic()
        try:
            auditor.call("desk/ask", ticked=make_question(rng, is_tangled=True))
        except urllib.error.HTTPError as error:
            assert json.load(error)["message"].startswith("The desk couldn't test this question")
            assert len(auditor.call("history/list")) == count - 1
            print(f"It gave up on question {count}, after {time.monotonic() - started:.2f} s.")
            break

        slowest = max(slowest, time.monotonic() - started)
        if count % 100 == 0:
            print(f"{count} questions, up to {slowest:.2f} s.")
    print(f"The slowest that it decided took {slowest:.2f} s.")
