// Who was where in each month. Every question is tested against all of an auditor's months, so each
// name is kept once, and a month's roster only holds indexes.
import time { YearMonth }
import ./state { Place }

// Where a worker is in `Rosters.workers`. A list with an item for each worker is in that order too.
pub type WorkerIndex = distinct Int

// Where a place is in its month's `Roster.places`, and in any list with an item for each of those.
pub type PlaceIndex = distinct Int

pub type Rosters {
  pub readonly workers: Set<Text> = Set(),
  pub readonly by_month: Map<YearMonth, Roster> = Map(),
}
  claim every _, roster in @by_month { roster.fits(@workers.size) }

// `place_indexes` says where each worker is, if they're on this list.
pub data Roster { places: Set<Place> = Set(), place_indexes: List<PlaceIndex?> = [] }

pub fn Roster.place_index(self, worker: WorkerIndex) -> PlaceIndex? {
  try @place_indexes.get(Int(worker))
}

pub spec fn Roster.fits(self, worker_count: Int) -> Bool {
  @place_indexes.size <= worker_count and every found in @place_indexes {
    if found is some(place_index) { 0 <= Int(place_index) < @places.size }
  }
}

pub fn Rosters.new() -> Rosters { Rosters {} }

pub fn Rosters.worker_index(self, worker: Text) -> WorkerIndex? {
  WorkerIndex(try @workers.position(worker))
}

pub spec fn Rosters.place_of(self, month: YearMonth, worker: Text) -> Place? {
  roster = try @by_month.get(month)
  roster.places.keys().get(Int(try roster.place_index(try @worker_index(worker))))
}

// Returns false if the worker already had a place in that month.
pub fn Rosters.put(edit self, month: YearMonth, worker: Text, place: Place) -> Bool {
  claim result == ((old self).place_of(month, worker) is none)
  claim @place_of(month, worker) == place
  claim every other_month: YearMonth {
    every other: Text {
      (other_month == month and other == worker)
        or @place_of(other_month, other) == (old self).place_of(other_month, other)
    }
  }

  worker_index = WorkerIndex(index_in(edit @workers, worker))
  edit roster = @by_month.get_or_insert(month, Roster {})
  place_index = PlaceIndex(index_in(edit roster.places, place))
  while roster.place_indexes.size <= Int(worker_index) { roster.place_indexes.push(none) }
  replace(edit roster.place_indexes[Int(worker_index)], place_index) is none
}

// Adds the key if it's new.
fn index_in<K: Key + Copy + Owned>(edit keys: Set<K>, key: K) -> Int {
  if keys.position(key) is some(found) { return found }
  keys.add(key)
  keys.size - 1
}
