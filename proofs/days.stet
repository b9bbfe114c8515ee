// Why a day has only one right entry, and that entry is true to the boat's latest report.

part of proved

import /src/arrival { is_sound }
import /src/day { Status, is_entry_of, is_status_of, of_revision }
import /src/merge { merge_is_unique, was_sent }
import /src/runs { runs_are_unique }
import /src/totals { totals_are_unique }

spec fn have_same_members(a: [Record], b: [Record]) -> Bool {
  (every record in a { b.has(record) }) and every record in b { a.has(record) }
}

// A day has only one right entry, whatever the order of its messages.
proof fn entry_is_unique(a: Entry, for_a: [Arrival], b: Entry, for_b: [Arrival]) {
  require is_entry_of(a, for_a), is_entry_of(b, for_b), is_permutation(for_a, for_b)
  require a.vessel == b.vessel and a.day == b.day
  require every arrival in for_a { is_sound(arrival.record) }

  claim a == b

  from_a = records_of(for_a)
  from_b = records_of(for_b)
  prove from_b.has(of_revision(from_a, a.revision)[0])
    and from_a.has(of_revision(from_b, b.revision)[0])
  prove a.revision == b.revision

  same_status(b.status, of_revision(from_b, a.revision), of_revision(from_a, a.revision))
  status_is_unique(a.status, b.status, of_revision(from_a, a.revision))
}

proof fn same_status(status: Status, a: [Record], b: [Record]) {
  require is_status_of(status, a), have_same_members(a, b)

  claim is_status_of(status, b)
}

proof fn status_is_unique(a: Status, b: Status, records: [Record]) {
  require is_status_of(a, records), is_status_of(b, records)
  require records.size > 0, every record in records { is_sound(record) }

  claim a == b

  count = records[0].header.haul_count
  match (a, b) {
    (:complete(x), :complete(y)) => { totals_are_unique(x.totals, y.totals, x.hauls) }
    (:incomplete(x), :incomplete(y)) => {
      merge_is_unique(x.arrived, y.arrived, records)
      runs_are_unique(x.missing, y.missing, count)
    }
    (:complete(x), :incomplete(y)) | (:incomplete(y), :complete(x)) => {
      gap = y.missing[0].first
      prove is_in_runs(y.missing, gap) and was_sent(records, gap, x.hauls[gap])
    }
    else => {}
  }
}

proof fn entry_is_true(entry: Entry, report: Report, arrivals: [Arrival]) {
  spec records = records_of(arrivals)

  require is_entry_of(entry, arrivals), any record in records { is_part_of(record, report) }
  require every record in records {
    record.header.revision < report.revision or is_part_of(record, report)
  }

  claim is_true_to(entry, report, records)

  // The entry's status is from just the report's parts.
  current = of_revision(records, entry.revision)
  prove entry.revision == report.revision

  // A haul that's listed as missing is in none of them.
  if entry.status is :incomplete(day) {
    gap = day.missing[0].first
    prove is_in_runs(day.missing, gap)
    prove every record in current { not covers(record, gap) }
  }
}
