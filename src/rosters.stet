// Who was where in each month. Every question is tested against all of an auditor's months, so each
// name is kept once, and a month's roster only holds numbers.
import time { YearMonth }
import ./state { Place }

// A worker's number is their position in `workers`.
pub type Rosters {
  pub readonly workers: Set<Text> = Set(),
  pub readonly by_month: Map<YearMonth, Roster> = Map(),
}
  claim every _, roster in @by_month { roster.fits(@workers.size) }

// By each worker's number, `spots` has the position of their place, if they're on this list.
pub data Roster { places: Set<Place> = Set(), spots: List<Int?> = [] }

pub fn Roster.spot_of(self, number: Int) -> Int? { try @spots.get(number) }

pub spec fn Roster.fits(self, worker_count: Int) -> Bool {
  @spots.size <= worker_count and every found in @spots {
    if found is some(spot) { 0 <= spot < @places.size }
  }
}

pub fn Rosters.new() -> Rosters { Rosters {} }

pub spec fn Rosters.place_of(self, month: YearMonth, worker: Text) -> Place? {
  roster = try @by_month.get(month)
  roster.places.keys().get(try roster.spot_of(try @workers.position(worker)))
}

// Returns false if the worker already had a place in that month.
pub fn Rosters.put(edit self, month: YearMonth, worker: Text, place: Place) -> Bool {
  claim result == ((old self).place_of(month, worker) is none)
  claim @place_of(month, worker) == place
  claim every other_month: YearMonth {
    every other: Text {
      (other_month == month and other == worker)
        or @place_of(other_month, other) == (old self).place_of(other_month, other)
    }
  }

  number = position_in(edit @workers, worker)
  edit roster = @by_month.get_or_insert(month, Roster {})
  spot = position_in(edit roster.places, place)
  while roster.spots.size <= number { roster.spots.push(none) }
  replace(edit roster.spots[number], spot) is none
}

// Adds the key if it's new.
fn position_in<K: Key + Copy + Owned>(edit keys: Set<K>, key: K) -> Int {
  if keys.position(key) is some(found) { return found }
  keys.add(key)
  keys.size - 1
}
