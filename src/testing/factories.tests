// The months, workers and ticks that tests share. These are plain values, and need no server.
import time { YearMonth }
import ../../share/selection { Selection }
import ../../share/wages { Card, Grade, Line, Minimum, Pay, Worker, WorkerName }

// A scene starts on 1 March 2027, so all of these have begun.
pub const long_ago = YearMonth { year: 2023, month: 12 }
pub const december = YearMonth { year: 2025, month: 12 }
pub const january = YearMonth { year: 2026, month: 1 }
pub const february = YearMonth { year: 2026, month: 2 }
pub const march = YearMonth { year: 2026, month: 3 }
pub const april = YearMonth { year: 2026, month: 4 }

pub fn worker(card: Card, line: Line, grade: Grade, pay: Pay) -> Worker {
  name = WorkerName.of("Worker {card.trim()}") else panic("that's short")
  Worker { card, name, line, grade, pay }
}

pub fn ticks(lines: List<Line>, grades: List<Grade>, month: YearMonth = january) -> Selection {
  Selection { month, lines, grades }
}

pub fn minimum(grade: Grade, amount: Pay, first_month: YearMonth = long_ago) -> Minimum {
  Minimum { grade, first_month, amount }
}

// ## Factories

pub fn two_cutters() -> List<Worker> {
  [worker("1", "Cutting", 4, 12_500), worker("2", "Cutting", 4, 13_100.50)]
}

//            Grade 1   Grade 3   Grade 4
// Cutting          1         -         2
// Packing          -         1         2
// Sewing           1         2         2
pub fn small_factory() -> List<Worker> {
  [
    worker("C1", "Cutting", 1, 21_000),
    worker("C2", "Cutting", 4, 12_500),
    worker("C3", "Cutting", 4, 12_900.25),
    worker("P1", "Packing", 3, 14_100),
    worker("P2", "Packing", 4, 12_600),
    worker("P3", "Packing", 4, 13_300),
    worker("S1", "Sewing", 1, 19_500),
    worker("S2", "Sewing", 3, 15_200),
    worker("S3", "Sewing", 3, 14_750.50),
    worker("S4", "Sewing", 4, 13_000),
    worker("S5", "Sewing", 4, 13_800),
  ]
}

// In the small factory, any three of these are safe, and all four would give away the grade 1
// cutter.
pub fn four_that_leak() -> List<Selection> {
  [
    ticks(["Cutting", "Sewing"], [1, 3, 4]),
    ticks(["Sewing"], [1, 3]),
    ticks(["Sewing"], [4]),
    ticks(["Cutting"], [4]),
  ]
}

// In February, a packer joins these 18.
const january_pay: List<(Line, Grade, List<Pay>)> = [
  ("Cutting", 2, [16_000]),
  ("Cutting", 3, [13_600, 13_900]),
  ("Cutting", 4, [12_000, 12_400, 12_600]),
  ("Packing", 3, [13_000, 13_500]),
  ("Packing", 4, [12_400, 12_600]),
  ("Sewing", 2, [14_500, 15_000]),
  ("Sewing", 3, [13_700, 14_000]),
  ("Sewing", 4, [12_500, 12_700, 12_900, 13_100]),
]

pub fn january_workers() -> List<Worker> {
  january_pay.flat_map(((line, grade, pays)) => {
    List.filled_by(pays.size, i => worker(Card("{line}-{grade}-{i}"), line, grade, pays[i]))
  })
}

pub fn february_workers() -> List<Worker> {
  january_workers() + [worker("NEW", "Packing", 4, 12_800)]
}
