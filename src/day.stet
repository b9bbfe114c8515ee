// Puts one boat's day together from the messages that arrived for it.

must only panic explicitly

import ./arrival { Arrival, day_of, is_sound, records_of }
import ./hauls { Haul }
import ./merge { PlacedHaul, hauls_agree, is_merge, merged, placed_positions, was_sent }
import ./message { Header, Record }
import ./order { fills_range }
import ./runs { Run, are_gaps, gaps_in }
import ./totals { Total, are_totals, totals_of }
import ./traffic { Traffic, is_traffic_of, traffic_of }

// What the office knows of one vessel's day. The status is from just the highest revision that it
// has seen, and the traffic is from them all.
pub data Entry { vessel: Int, day: Int, revision: Int, status: Status, traffic: Traffic }

pub type Status =
  | complete(CompleteDay)
  | incomplete(IncompleteDay)
  // Two messages disagree about the number of hauls, or about one haul.
  | in_conflict

// Every haul in order, and the totals in order of species code.
pub data CompleteDay { hauls: List<Haul>, totals: List<Total> }

// Both lists are in order of position, and each run is as long as it can be.
pub data IncompleteDay { haul_count: Int, arrived: List<PlacedHaul>, missing: List<Run> }

spec fn counts_agree(records: [Record], haul_count: Int) -> Bool {
  every record in records { record.header.haul_count == haul_count }
}

// Whether this is the status of a day whose highest revision has just these records.
pub spec fn is_status_of(status: Status, records: [Record]) -> Bool {
  match status {
    :complete(CompleteDay { hauls, totals }) => counts_agree(records, hauls.size)
      and hauls_agree(records)
      and (every position, haul in hauls { was_sent(records, position, haul) })
      and are_totals(totals, hauls)
    :incomplete(IncompleteDay { haul_count, arrived, missing }) => counts_agree(records, haul_count)
      and hauls_agree(records)
      and is_merge(arrived, records)
      and are_gaps(missing, placed_positions(arrived), haul_count)
      and missing.size > 0
    :in_conflict => not hauls_agree(records)
      or any record in records { not counts_agree(records, record.header.haul_count) }
  }
}

pub spec fn of_revision(records: [Record], revision: Int) -> [Record] {
  records.filter(record => record.header.revision == revision)
}

// Whether this is the entry for a day that has just these messages.
pub spec fn is_entry_of(entry: Entry, arrivals: [Arrival]) -> Bool {
  records = records_of(arrivals)
  current = of_revision(records, entry.revision)
  current.size > 0
    and (every record in records { record.header.revision <= entry.revision })
    and is_status_of(entry.status, current)
    and is_traffic_of(entry.traffic, arrivals, entry.revision)
}

// Returns the entry for different messages that all have one vessel and day.
pub fn entry_of(arrivals: [Arrival]) -> Entry {
  proved require arrivals.size > 0 and every arrival in arrivals { is_sound(arrival.record) }

  claim is_entry_of(result, arrivals)
  claim any arrival in arrivals { day_of(arrival) == (result.vessel, result.day) }

  newest = arrivals.max_by(each => each.record.header.revision) else panic("a day has a record")
  Header { vessel, day, revision, haul_count, .. } = newest.record.header
  current = arrivals.filter_map(each => {
    if each.record.header.revision == revision { each.record } else { none }
  })

  prove current == of_revision(records_of(arrivals), revision)
  status = status_of(current, haul_count)
  Entry { vessel, day, revision, status, traffic: traffic_of(arrivals, revision) }
}

// Takes the records of one revision, and the number of hauls that one of them gives.
fn status_of(records: [Record], haul_count: Int) -> Status {
  proved require every record in records { is_sound(record) }
  proved require any record in records { record.header.haul_count == haul_count }

  claim is_status_of(result, records)

  if records.any(record => record.header.haul_count != haul_count) { return :in_conflict }
  arrived = merged(records) else return :in_conflict
  missing = gaps_in(arrived.map(placed => placed.position), haul_count)
  if not missing.is_empty() {
    return :incomplete(IncompleteDay { haul_count, arrived, missing })
  }

  proof fills_range(placed_positions(arrived), haul_count)
  hauls = arrived.map(placed => placed.haul)
  :complete(CompleteDay { totals: totals_of(hauls), hauls })
}
