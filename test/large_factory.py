#!/usr/bin/env python3
"""Runs the built server on a factory of 5,000 workers, over months that span a new year.

An auditor sends questions four at a time, previews and takes a full report, and compares some of
their answers with the month before. Each total is checked against the wage sheets, and each
refusal's explanation is followed, to see that it does leave one worker. Then all the totals that
were given are put together, to see that they don't.
"""
import argparse
import concurrent.futures
import random

from harness.checks import check_history, check_preview, compare_all, exposed_by
from harness.factories import GRADES, Worker, draw_pay, group_of, line_names
from harness.server import invite_auditor, lock, preview, running_server, take_report, timed

YEAR = [f"{2023 + month // 12}-{month % 12 + 1:02}" for month in range(10, 22)]
LINES = line_names(40)


def make_sheets(rng, months):
    """Each line has one worker in grade 1. A twentieth of the workers leave each month."""
    places = [(line, 1) for line in LINES]
    places += [(rng.choice(LINES), rng.choice(GRADES[1:])) for _ in range(5000 - len(places))]
    cards = [f"K-{number}" for number in range(len(places))]
    sheets = {}
    for month in months:
        cards = [f"{month}-{i}" if rng.random() < 0.05 else card for i, card in enumerate(cards)]
        sheets[month] = {
            card: Worker(line, grade, draw_pay(rng))
            for card, (line, grade) in zip(cards, places)
        }
    return sheets


def make_question(rng, months):
    lines = rng.sample(LINES, rng.choice([1, 1, 2, 40]))
    grades = rng.sample(GRADES, rng.randint(1, 4))
    return {"month": rng.choice(months), "lines": lines, "grades": grades}


def make_ambush():
    """Returns questions to ask first, and others that give someone away if those are forgotten."""

    def ticks(month, lines, grades):
        return {"month": month, "lines": lines, "grades": grades}

    # A line, less all but its one worker in grade 1. Then three of those workers, two at a time.
    a, b, c, d = LINES[:4]
    first = [ticks(YEAR[0], [a], GRADES), ticks(YEAR[0], [b, c], [1])]
    first.append(ticks(YEAR[1], [c, d], [1]))
    return first, [ticks(YEAR[0], [a], GRADES[1:]), ticks(YEAR[2], [b, d], [1])]


def check_report(auditor, sheets, month):
    """Returns each part's group, by its question's number."""
    minimums = {grade: 17_000 + 100 * grade for grade in GRADES}
    for grade, amount in minimums.items():
        minimum = {"grade": grade, "first_month": YEAR[0], "amount": amount}
        auditor.call("minimums/enter", minimum=minimum)

    previewed, findings = preview(auditor, month), take_report(auditor, month)
    check_preview(previewed, findings)
    groups = {}
    for finding in findings:
        ruling, standing = finding["part"]["ruling"], finding.get("standing")
        group = groups[ruling["number"]] = group_of(sheets, finding["part"]["ticks"])
        total, due = sum(group.values()), sum(minimums[sheets[month][card].grade] for card in group)
        if not ruling["is_given"]:
            assert finding.get("total") is None and standing is None, finding
        elif total < due:
            assert finding["total"] == total, finding
            assert standing == {"short": [due, due - total]}, finding
        else:
            assert finding["total"] == total and standing == {"reached": due}, finding
    return groups


def audit(admin, question_count, months):
    rng = random.Random(1)
    sheets = make_sheets(rng, months)
    for month, workers in sheets.items():
        lock(admin, month, workers)

    auditor = invite_auditor(admin)
    first, last = make_ambush()
    questions = first + [make_question(rng, months) for _ in range(question_count)] + last
    with concurrent.futures.ThreadPoolExecutor(4) as pool:
        receipts = list(pool.map(lambda it: auditor.call("desk/ask", ticked=it), questions[:-5]))

    # The last few go one at a time, to be timed.
    slowest = 0
    for ticked in questions[-5:]:
        receipt, seconds = timed(lambda: auditor.call("desk/ask", ticked=ticked))
        receipts.append(receipt)
        slowest = max(slowest, seconds)

    groups = {it["number"]: group_of(sheets, ticked) for it, ticked in zip(receipts, questions)}
    groups |= check_report(auditor, sheets, months[-1])
    asked = {it["number"]: ticked for it, ticked in zip(receipts[:60], questions)}
    groups |= compare_all(auditor, sheets, asked)
    assert sorted(groups) == list(range(1, len(groups) + 1))
    answered = check_history(auditor, groups)
    exposed = exposed_by(answered)
    assert not exposed, f"The totals that were given reveal the pay of {exposed}."

    refusals = len(groups) - len(answered)
    assert 0 < refusals < len(groups) / 2
    print(f"{len(groups)} questions, {refusals} refused. The last took up to {slowest:.2f} s.")


def main():
    parser = argparse.ArgumentParser(description=__doc__)
    parser.add_argument("--questions", type=int, default=100)
    parser.add_argument("--months", type=int, default=3, choices=range(3, 13))
    options = parser.parse_args()
    with running_server() as admin:
        audit(admin, options.questions, YEAR[: options.months])


if __name__ == "__main__":
    main()
