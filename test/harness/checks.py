"""Checks what an auditor was told against the sheets. It shares nothing with the server."""
import collections
import fractions

from harness.factories import group_of
from harness.server import timed


def check_preview(previewed, findings):
    """Checks that a report had the parts and verdicts of its preview."""

    def verdicts(parts):
        return [(part["ticks"], part["ruling"]["is_given"]) for part in parts]

    assert verdicts(previewed) == verdicts(finding["part"] for finding in findings)


def check_history(auditor, groups):
    """Checks each total, and follows each refusal's explanation to see that it leaves one worker.

    `groups` has each question's, by number. Returns those whose totals were given.
    """
    auditor_id = auditor.call("account/me")["id"]
    answered = {}
    for number, group in sorted(groups.items()):
        details = auditor.call("history/details", auditor_id=auditor_id, number=number)
        if not details["terms"]:
            assert details["entry"]["total"] == sum(group.values()), details
            answered[number] = group
            continue

        counted = collections.Counter()
        for term in details["terms"]:
            used = term["entry"]["number"]
            assert used == number or used in answered, details
            for card in groups[used]:
                counted[card] += int(term["times"])
        assert sum(times != 0 for times in counted.values()) == 1, details
        assert details["entry"].get("total") is None, details
    return list(answered.values())


def compare_all(auditor, sheets, ticks_by_number):
    """Compares each of these questions that can be. Returns the earlier groups, by number."""
    auditor_id, months = auditor.call("account/me")["id"], sorted(sheets)
    groups, slowest = {}, 0
    for number, ticked in ticks_by_number.items():
        if auditor.call("history/details", auditor_id=auditor_id, number=number)["can_compare"]:
            earlier, seconds = timed(
                lambda: auditor.call("comparisons/ask", auditor_id=auditor_id, number=number)
            )
            slowest = max(slowest, seconds)
            assert earlier["month"] == months[months.index(ticked["month"]) - 1], earlier
            groups[earlier["number"]] = group_of(sheets, ticked | {"month": earlier["month"]})

    assert groups
    print(f"{len(groups)} comparisons took up to {slowest:.2f} s each.")
    return groups


def exposed_by(groups):
    """Returns the cards whose pay follows from these groups' totals.

    This is the textbook's reduced row echelon form, in exact fractions. A worker's pay follows
    just if one of its rows has only them.
    """
    memberships = collections.defaultdict(list)
    for position, group in enumerate(groups):
        for card in group:
            memberships[card].append(position)

    # Workers who are in just the same groups share a column, and hide each other.
    alike = collections.defaultdict(list)
    for card, membership in memberships.items():
        alike[tuple(membership)].append(card)
    cards_of = {cards[0]: cards for cards in alike.values()}

    rows = {}  # by pivot
    for group in groups:
        row = {card: fractions.Fraction(1) for card in group if card in cards_of}
        for pivot in [card for card in row if card in rows]:
            subtract(row, row[pivot], rows[pivot])
        if not row:
            continue
        pivot, scale = next(iter(row.items()))
        row = {card: count / scale for card, count in row.items()}
        for other in rows.values():
            if pivot in other:
                subtract(other, other[pivot], row)
        rows[pivot] = row
    return [pivot for pivot, row in rows.items() if len(row) == len(cards_of[pivot]) == 1]


def subtract(row, times, other):
    for card, count in other.items():
        row[card] = row.get(card, 0) - times * count
        if row[card] == 0:
            del row[card]


assert exposed_by(["abc", "ab"]) == ["c"]
assert sorted(exposed_by(["ab", "bc", "ac"])) == ["a", "b", "c"]
assert exposed_by(["ab", "bc", "cd", "ad"]) == exposed_by(["abcd", "ab"]) == []
