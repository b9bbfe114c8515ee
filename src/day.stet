// Puts one boat's day together from the messages that arrived for it.

must only panic explicitly

import ./hauls { Haul }
import ./message { Header, Record }
import ./order { is_ascending }
import ./totals { Total, are_totals, can_be_added, totals_are_unique, totals_of }
import ./traffic { Arrival, Traffic, is_traffic_of, traffic_of }

// What the office knows of one vessel's day. The status is from just the highest revision that it
// has seen, and the traffic is from them all.
pub data Entry { vessel: Int, day: Int, revision: Int, status: Status, traffic: Traffic }

pub type Status =
  | complete(CompleteDay)
  | incomplete(IncompleteDay)
  // Two messages disagree about the number of hauls, or about one haul.
  | in_conflict

// Every haul in order, and the totals in order of species code.
pub data CompleteDay { hauls: List<Haul>, totals: List<Total> }

// Both lists are in order of position, and each run is as long as it can be.
pub data IncompleteDay { haul_count: Int, arrived: List<PlacedHaul>, missing: List<Run> }

// A position in a report counts from 0.
pub data PlacedHaul { position: Int, haul: Haul }

// The positions from `first` to `last`, including both.
pub data Run { first: Int, last: Int }

// Whether a record's numbers are ones that some tables could allow.
pub spec fn is_sound(record: Record) -> Bool {
  0 <= record.header.first_haul
    and record.header.first_haul + record.hauls.size <= record.header.haul_count <= u32.max_value()
    and every haul in record.hauls { can_be_added(haul) }
}

pub spec fn covers(record: Record, position: Int) -> Bool {
  record.header.first_haul <= position < record.header.first_haul + record.hauls.size
}

pub spec fn has_haul(record: Record, position: Int, haul: Haul) -> Bool {
  covers(record, position) and record.hauls[position - record.header.first_haul] == haul
}

// Whether any of the records has this haul at this position.
pub spec fn was_sent(records: [Record], position: Int, haul: Haul) -> Bool {
  any record in records { has_haul(record, position, haul) }
}

// Whether no position has two different hauls.
spec fn hauls_agree(records: [Record]) -> Bool {
  every a in records {
    every b in records {
      every i, haul in a.hauls {
        position = a.header.first_haul + i
        if covers(b, position) { has_haul(b, position, haul) }
      }
    }
  }
}

spec fn counts_agree(records: [Record], haul_count: Int) -> Bool {
  every record in records { record.header.haul_count == haul_count }
}

spec fn placed_positions(arrived: [PlacedHaul]) -> [Int] { arrived.map(placed => placed.position) }

// Whether these are the records' hauls and no others, each once and in order.
spec fn is_merge(arrived: [PlacedHaul], records: [Record]) -> Bool {
  is_ascending(placed_positions(arrived))
    and (every placed in arrived { was_sent(records, placed.position, placed.haul) })
    and every position: Int {
      if any record in records { covers(record, position) } {
        placed_positions(arrived).has(position)
      }
    }
}

spec fn is_in_runs(runs: [Run], position: Int) -> Bool {
  any run in runs { run.first <= position <= run.last }
}

// Whether the runs are below `count` and in order, and no two of them touch.
spec fn are_apart(runs: [Run], count: Int) -> Bool {
  (every run in runs { 0 <= run.first <= run.last < count }) and every j in 0..runs.size {
    every i in 0..j { runs[i].last + 1 < runs[j].first }
  }
}

// Whether the runs have just what the positions leave out below `count`, and are as long as can be.
spec fn are_gaps(runs: [Run], positions: [Int], count: Int) -> Bool {
  are_apart(runs, count)
    and every position in 0..count { is_in_runs(runs, position) != positions.has(position) }
}

// Whether this is the status of a day whose highest revision has just these records.
pub spec fn is_status_of(status: Status, records: [Record]) -> Bool {
  match status {
    :complete(CompleteDay { hauls, totals }) => counts_agree(records, hauls.size)
      and hauls_agree(records)
      and (every position, haul in hauls { was_sent(records, position, haul) })
      and are_totals(totals, hauls)
    :incomplete(IncompleteDay { haul_count, arrived, missing }) => counts_agree(records, haul_count)
      and hauls_agree(records)
      and is_merge(arrived, records)
      and are_gaps(missing, placed_positions(arrived), haul_count)
      and missing.size > 0
    :in_conflict => not hauls_agree(records)
      or any record in records { not counts_agree(records, record.header.haul_count) }
  }
}

pub spec fn records_of(arrivals: [Arrival]) -> [Record] { arrivals.map(arrival => arrival.record) }

pub spec fn of_revision(records: [Record], revision: Int) -> [Record] {
  records.filter(record => record.header.revision == revision)
}

// Whether this is the entry for a day that has just these messages.
pub spec fn is_entry_of(entry: Entry, arrivals: [Arrival]) -> Bool {
  records = records_of(arrivals)
  current = of_revision(records, entry.revision)
  current.size > 0
    and (every record in records { record.header.revision <= entry.revision })
    and is_status_of(entry.status, current)
    and is_traffic_of(entry.traffic, arrivals, entry.revision)
}

// Returns the entry for different messages that all have one vessel and day.
pub fn entry_of(arrivals: [Arrival]) -> Entry {
  proved require arrivals.size > 0 and every arrival in arrivals { is_sound(arrival.record) }

  claim is_entry_of(result, arrivals)
  claim any arrival in arrivals {
    arrival.record.header.vessel == result.vessel and arrival.record.header.day == result.day
  }

  newest = arrivals.max_by(each => each.record.header.revision) else panic("a day has a record")
  Header { vessel, day, revision, haul_count, .. } = newest.record.header
  current = arrivals.filter_map(each => {
    if each.record.header.revision == revision { each.record } else { none }
  })

  prove current == of_revision(records_of(arrivals), revision)
  status = status_of(current, haul_count)
  Entry { vessel, day, revision, status, traffic: traffic_of(arrivals, revision) }
}

// Takes the records of one revision, and the number of hauls that one of them gives.
fn status_of(records: [Record], haul_count: Int) -> Status {
  proved require every record in records { is_sound(record) }
  proved require any record in records { record.header.haul_count == haul_count }

  claim is_status_of(result, records)

  if records.any(record => record.header.haul_count != haul_count) { return :in_conflict }
  arrived = merged(records) else return :in_conflict
  missing = gaps_in(arrived.map(placed => placed.position), haul_count)
  if not missing.is_empty() {
    return :incomplete(IncompleteDay { haul_count, arrived, missing })
  }

  proof fills_range(placed_positions(arrived), haul_count)
  hauls = arrived.map(placed => placed.haul)
  :complete(CompleteDay { totals: totals_of(hauls), hauls })
}

// Returns each haul once, in order of position, or none if a position has two different hauls.
fn merged(records: [Record]) -> List<PlacedHaul>? {
  proved require every record in records { is_sound(record) }

  claim (result is not none) == hauls_agree(records)
  claim if result is some(arrived) { is_merge(arrived, records) }

  // A short message can say that its day has billions of hauls, so this isn't a list of them all.
  var hauls = Map<Int, Haul>()
  for done, record in records {
    invariant every position, haul in hauls { was_sent(records, position, haul) }
    invariant every earlier in records[..done] { is_kept(hauls, earlier, earlier.hauls.size) }

    for i, haul in record.hauls {
      invariant every position, kept in hauls { was_sent(records, position, kept) }
      invariant every earlier in records[..done] { is_kept(hauls, earlier, earlier.hauls.size) }
      invariant is_kept(hauls, record, i)

      position = record.header.first_haul + i
      if hauls.get(position) is some(earlier) {
        if earlier != haul { return none }
      } else {
        hauls[position] = haul
      }
    }
  }

  positions = hauls.keys().sorted()
  arrived = positions.map(position => PlacedHaul { position, haul: hauls[position] })
  prove placed_positions(arrived) == positions
  prove every position: Int {
    if hauls.has(position) { positions.has(position) }
  }

  prove every record in records {
    every position: Int {
      if covers(record, position) {
        hauls.get(position) == record.hauls[position - record.header.first_haul]
      }
    }
  }

  arrived
}

// Returns the runs below `count` that some ascending positions leave out.
fn gaps_in(positions: [Int], count: Int) -> List<Run> {
  proved require is_ascending(positions) and every position in positions { 0 <= position < count }

  claim are_gaps(result, positions, count)

  var gaps = List<Run>(), next = 0
  for i, position in positions {
    invariant next == if i == 0 { 0 } else { positions[i - 1] + 1 }
    invariant are_apart(gaps, next - 1)
    invariant every earlier in 0..next { is_in_runs(gaps, earlier) != positions.has(earlier) }

    if next < position { gaps.push(Run { first: next, last: position - 1 }) }
    next = position + 1
  }

  if next < count { gaps.push(Run { first: next, last: count - 1 }) }
  gaps
}

// The rest of this file is only for the proofs.

// Whether the map has the record's first `count` hauls.
spec fn is_kept(hauls: Map<Int, Haul>, record: Record, count: Int) -> Bool {
  every i, haul in record.hauls {
    if i < count { hauls.get(record.header.first_haul + i) == haul }
  }
}

proof fn fills_range(positions: [Int], count: Int) {
  require count >= 0, is_ascending(positions)
  require every position in positions { 0 <= position < count }
  require every position in 0..count { positions.has(position) }

  claim positions == range_list(0, count)

  prove every position in positions { range_list(0, count)[position] == position }

  same_members_sorted(positions, range_list(0, count), (a, b) => a < b)
}

spec fn have_same_members(a: [Record], b: [Record]) -> Bool {
  (every record in a { b.has(record) }) and every record in b { a.has(record) }
}

// A day has only one right entry, whatever the order of its messages.
pub proof fn entry_is_unique(a: Entry, for_a: [Arrival], b: Entry, for_b: [Arrival]) {
  require is_entry_of(a, for_a), is_entry_of(b, for_b), is_permutation(for_a, for_b)
  require a.vessel == b.vessel and a.day == b.day
  require every arrival in for_a { is_sound(arrival.record) }

  claim a == b

  from_a = records_of(for_a)
  from_b = records_of(for_b)
  prove from_b.has(of_revision(from_a, a.revision)[0])
    and from_a.has(of_revision(from_b, b.revision)[0])
  prove a.revision == b.revision

  same_status(b.status, of_revision(from_b, a.revision), of_revision(from_a, a.revision))
  status_is_unique(a.status, b.status, of_revision(from_a, a.revision))
}

proof fn same_status(status: Status, a: [Record], b: [Record]) {
  require is_status_of(status, a), have_same_members(a, b)

  claim is_status_of(status, b)
}

proof fn status_is_unique(a: Status, b: Status, records: [Record]) {
  require is_status_of(a, records), is_status_of(b, records)
  require records.size > 0, every record in records { is_sound(record) }

  claim a == b

  count = records[0].header.haul_count
  match (a, b) {
    (:complete(x), :complete(y)) => { totals_are_unique(x.totals, y.totals, x.hauls) }
    (:incomplete(x), :incomplete(y)) => {
      merge_is_unique(x.arrived, y.arrived, records)
      runs_are_unique(x.missing, y.missing, count)
    }
    (:complete(x), :incomplete(y)) | (:incomplete(y), :complete(x)) => {
      gap = y.missing[0].first
      prove is_in_runs(y.missing, gap) and was_sent(records, gap, x.hauls[gap])
    }
    else => {}
  }
}

proof fn merge_is_unique(a: [PlacedHaul], b: [PlacedHaul], records: [Record]) {
  require hauls_agree(records), is_merge(a, records), is_merge(b, records)

  claim a == b

  same_members_sorted(placed_positions(a), placed_positions(b), (x, y) => x < y)
}

proof fn runs_are_unique(a: [Run], b: [Run], count: Int) {
  require are_apart(a, count), are_apart(b, count)
  require every position in 0..count { is_in_runs(a, position) == is_in_runs(b, position) }

  claim a == b

  prove every run in a { b.has(run) } by { run_is_shared(a, b, count, run) }

  // The same goes the other way, and both lists are sorted.
  prove every run in b { a.has(run) } by { run_is_shared(b, a, count, run) }
}

proof fn run_is_shared(a: [Run], b: [Run], count: Int, run: Run) {
  require are_apart(a, count), are_apart(b, count), a.has(run)
  require every position in 0..count { is_in_runs(a, position) == is_in_runs(b, position) }

  claim b.has(run)

  prove is_in_runs(a, run.first) and is_in_runs(b, run.first)

  other = b.first_where(each => each.first <= run.first <= each.last) else return
  prove not is_in_runs(a, run.first - 1) and not is_in_runs(a, run.last + 1)
  prove not is_in_runs(b, other.first - 1) and not is_in_runs(b, other.last + 1)
}

// Records that are all cut from one list of hauls give that list, unless they leave part of it out.
pub proof fn parts_agree(status: Status, records: [Record], hauls: [Haul]) {
  require is_status_of(status, records), records.size > 0
  require every record in records {
    first = record.header.first_haul
    0 <= first <= hauls.size - record.hauls.size
      and record.header.haul_count == hauls.size
      and record.hauls == hauls[first..first + record.hauls.size]
  }

  claim match status {
    :complete(day) => day.hauls == hauls
    :incomplete(_) => any position in 0..hauls.size {
      every record in records { not covers(record, position) }
    }
    :in_conflict => false
  }

  if status is :incomplete(day) { prove is_in_runs(day.missing, day.missing[0].first) }
}
