// A made-up factory, for trying the desk out. Its lists are left open, so they can be deleted.
import calls
import random
import server/backend { Staff, Tx }
import ../share/calendar { factory_month }
import ../share/wages { Card, Grade, Line, Pay, Taka, Worker, WorkerName }
import ./roles
import ./state { Payroll, State }

// Adds lists for the two months before this one.
export mutation load(staff: Staff, edit db: State, edit tx: Tx) {
  roles.check_at_least(staff.role, :admin)
  if db.payrolls.size() > 0 {
    fail calls.invalid("The sample is only for a desk with no lists.")
  }

  for months_ago in 1..=2 {
    month = factory_month(tx.now).plus_months(-months_ago) else panic("that's a recent month")
    db.put_workers(month, wage_sheet(is_later: months_ago == 1))
    db.payrolls.insert(month, Payroll { version: tx.new_id() })
  }
}

// How many are in each of grades 1 to 4. Several workers are alone in theirs, so that there's
// something to refuse.
const staffing: List<(Line, List<Int>)> = [
  ("Cutting", [1, 3, 5, 6]),
  ("Sewing A", [2, 6, 14, 9]),
  ("Sewing B", [1, 7, 12, 11]),
  ("Sewing C", [2, 5, 13, 8]),
  ("Finishing", [0, 2, 6, 10]),
  ("Quality", [1, 4, 3, 0]),
  ("Packing", [0, 1, 4, 7]),
]

const base_pay: List<Int> = [15_035, 14_273, 13_550, 12_500]

const given_names: List<Text> = [
  "Shirin", "Rahima", "Nasrin", "Fatema", "Salma", "Rokeya", "Taslima", "Moushumi", "Jesmin",
  "Parvin", "Shapla", "Lipi", "Sumi",
]

const family_names: List<Text> = [
  "Akter", "Begum", "Khatun", "Sultana", "Islam", "Das", "Sarker", "Mondal", "Rahman", "Biswas",
  "Roy",
]

// In the later month, overtime is different and one worker has joined Packing.
fn wage_sheet(is_later: Bool) -> List<Worker> {
  var overtime = random.new(if is_later { 2 } else { 1 }), workers = List<Worker>()
  for (line, counts) in staffing {
    for i, count in counts {
      for _ in 0..count {
        workers.push(hire(workers.size, line, Grade(i + 1), overtime.below(4_000)))
      }
    }
  }

  if is_later { workers.push(hire(workers.size, "Packing", 4, 0)) }
  workers
}

fn hire(number: Int, line: Line, grade: Grade, overtime: Int) -> Worker {
  name = "{given_names[number % given_names.size]} {family_names[number % family_names.size]}"
  Worker {
    card: Card("S-{(number + 101).zero_pad(4)}"),
    name: WorkerName(name),
    line,
    grade,
    pay: Pay(Taka.units((base_pay[grade - 1] + overtime) * 100)),
  }
}
