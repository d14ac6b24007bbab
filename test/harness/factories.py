"""Made-up factories. A factory's sheets are a dict of months, each a dict of workers by card.

The same seed always gives the same sheets, and README.md's figures rest on that.
"""
import collections

GRADES = [1, 2, 3, 4]
THREE_YEARS = [f"{2022 + month // 12}-{month % 12 + 1:02}" for month in range(36)]
MONTH_AFTER = "2025-01"

Worker = collections.namedtuple("Worker", "line grade pay")


def line_names(count):
    return [f"Line {number + 1}" for number in range(count)]


def draw_pay(rng):
    return rng.randint(12_500, 22_000)


def ordinary_sheets(rng, worker_count, lines):
    """Each month, 3% of the workers are replaced, and 2% move to another line.

    After the three years, the first month's workers all come back, with one newcomer.
    """

    def hire():
        return Worker(rng.choice(lines), rng.choice(GRADES), draw_pay(rng))

    def next_line(worker):
        return rng.choice([line for line in lines if line != worker.line])

    sheets = three_years(rng, worker_count, hire, next_line, percent_replaced=3, percent_moved=2)
    sheets[MONTH_AFTER] = sheets[THREE_YEARS[0]] | {"NEW": hire()}
    return sheets


def busy_sheets(rng, worker_count, lines):
    """Each month, 6% are replaced and 10% move to a random line. It has seven uneven grades."""

    def hire():
        [grade] = rng.choices(range(1, 8), weights=[1, 3, 12, 20, 16, 18, 30])
        return Worker(rng.choice(lines), grade, draw_pay(rng))

    def next_line(_worker):
        return rng.choice(lines)

    return three_years(rng, worker_count, hire, next_line, percent_replaced=6, percent_moved=10)


def three_years(rng, worker_count, hire, next_line, percent_replaced, percent_moved):
    sheets = {THREE_YEARS[0]: {f"K-{number}": hire() for number in range(worker_count)}}
    changed_count = worker_count * (percent_replaced + percent_moved) // 100
    for earlier, month in zip(THREE_YEARS, THREE_YEARS[1:]):
        workers = sheets[month] = dict(sheets[earlier])
        for i, card in enumerate(rng.sample(list(workers), changed_count)):
            worker = workers.pop(card)
            if i < worker_count * percent_replaced // 100:
                workers[f"{month}-{i}"] = hire()
            else:
                workers[card] = worker._replace(line=next_line(worker))
    return sheets


def group_of(sheets, ticked):
    """Returns the pay of those who are ticked, by card."""
    return {
        card: worker.pay
        for card, worker in sheets[ticked["month"]].items()
        if worker.line in ticked["lines"] and worker.grade in ticked["grades"]
    }
