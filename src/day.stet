// Puts one boat's day together from the records that arrived for it.

must only panic explicitly

import ./hauls { Haul }
import ./message { Header, Record }
import ./totals { Total, totals_of }

// What the office knows of one vessel's day, from just the highest revision that it has seen.
pub data Entry { vessel: Int, day: Int, revision: Int, status: Status }

pub type Status =
  | complete(CompleteDay)
  | incomplete(IncompleteDay)
  // Two messages disagree about the number of hauls, or about one haul.
  | in_conflict

// Every haul in order, and the totals in order of species code.
pub data CompleteDay { hauls: List<Haul>, totals: List<Total> }

// Both lists are in order of position, and each run is as long as it can be.
pub data IncompleteDay { haul_count: Int, arrived: List<PlacedHaul>, missing: List<Run> }

// A position in a report counts from 0.
pub data PlacedHaul { position: Int, haul: Haul }

// The positions from `first` to `last`, including both.
pub data Run { first: Int, last: Int }

// Returns the entry for records that all have one vessel and day.
pub fn entry_of(records: [Record]) -> Entry {
  newest = records.max_by(record => record.header.revision) else panic("a day has a record")
  Header { vessel, day, revision, haul_count, .. } = newest.header
  current = records.filter(record => record.header.revision == revision)
  Entry { vessel, day, revision, status: status_of(current, haul_count) }
}

// Takes the records of one revision, and the number of hauls that one of them gives.
fn status_of(records: [Record], haul_count: Int) -> Status {
  if records.any(record => record.header.haul_count != haul_count) { return :in_conflict }
  arrived = merged(records) else return :in_conflict
  missing = gaps_in(arrived.map(placed => placed.position), haul_count)
  if not missing.is_empty() {
    return :incomplete(IncompleteDay { haul_count, arrived, missing })
  }

  hauls = arrived.map(placed => placed.haul)
  :complete(CompleteDay { totals: totals_of(hauls), hauls })
}

// Returns each haul once, in order of position, or none if a position has two different hauls.
fn merged(records: [Record]) -> List<PlacedHaul>? {
  // A short message can say that its day has billions of hauls, so this isn't a list of them all.
  var hauls = Map<Int, Haul>()
  for record in records {
    for i, haul in record.hauls {
      position = record.header.first_haul + i
      if hauls.get(position) is some(earlier) {
        if earlier != haul { return none }
      } else {
        hauls[position] = haul
      }
    }
  }

  hauls.keys().sorted().map(position => PlacedHaul { position, haul: hauls[position] })
}

// Returns the runs below `count` that some ascending positions leave out.
fn gaps_in(positions: [Int], count: Int) -> List<Run> {
  var gaps = List<Run>(), next = 0
  for position in positions {
    if next < position { gaps.push(Run { first: next, last: position - 1 }) }
    next = position + 1
  }

  if next < count { gaps.push(Run { first: next, last: count - 1 }) }
  gaps
}
