// The laws that tie the library's calls together. Nothing here is part of the library.

part proofs/splits, proofs/days, proofs/piles

import leb128
import ./catchpack { pack, pack_only }
import ./src/arrival { Arrival, of_day, records_of }
import ./src/carrying { all_positions, size_of }
import ./src/day { Entry }
import ./src/format { message_for }
import ./src/hauls { Haul, is_same_haul }
import ./src/merge { covers }
import ./src/message { Header, Record, end_in, first_haul_in, says, unpack }
import ./src/order { is_ascending }
import ./src/pile { arrivals_in, gather, is_readable }
import ./src/report { Report, checked_report, is_allowed_report, is_same_report }
import ./src/runs { Run, is_in_runs }
import ./src/tables { Definition, Tables }

// Each message of a packed report can be read with no other. It has the report's vessel, day,
// revision and number of hauls, and says where its own hauls belong. Together they have each haul
// just once, with the same area, gear, species and weights.
pub fn report_comes_back(tables: Tables, report: Report, max_size: Int) -> ProofOnly<Bool> {
  claim result

  messages = pack(tables, report, max_size) catch _ { return proof_only(true) }
  spec sent = checked_report(tables, report)

  var hauls = List<Haul>()
  for i, message in messages {
    invariant hauls.size == hauls_before(tables, messages, i)
    invariant hauls.size <= sent.hauls.size and hauls == sent.hauls[..hauls.size]

    proof follows_on(tables, sent, messages, max_size, i)
    record = unpack(tables, message) catch _ { return proof_only(false) }
    Report { vessel, day, revision, .. } = report
    header = Header { vessel, day, haul_count: report.hauls.size, first_haul: hauls.size, revision }
    if record.header != header { return proof_only(false) }
    hauls.extend(record.hauls)
  }

  proof follows_on(tables, sent, messages, max_size, messages.size)
  proof_only(is_same_report(Report { ..report, hauls }, report))
}

// Each message that's sent again can be read with no other, and has the report's header. Together
// they have just the hauls that were asked for, each once and in the report's order.
pub fn asked_hauls_come_back(
  tables: Tables,
  report: Report,
  max_size: Int,
  positions: [Int],
) -> ProofOnly<Bool> {
  claim result

  messages = pack_only(tables, report, max_size, positions) catch _ { return proof_only(true) }
  var received = List<Int>()
  spec var are_same = true
  for m, message in messages {
    invariant are_same and is_ascending(received)
    invariant every position: Int {
      received.has(position) == any earlier in messages[..m] {
        first_haul_in(tables, earlier) <= position < end_in(tables, earlier)
      }
    }

    record = unpack(tables, message) catch _ { return proof_only(false) }
    first = record.header.first_haul
    prove first == first_haul_in(tables, message)
      and first + record.hauls.size == end_in(tables, message)
    if record.header != report.header(first) { return proof_only(false) }
    spec are_same = are_same
      and every i, haul in record.hauls { is_same_haul(haul, report.hauls[first + i]) }
    added = List.filled_by(record.hauls.size, i => first + i)
    prove every position in first..first + record.hauls.size { added[position - first] == position }
    received.extend(added)
  }

  proof_only(
    are_same
      and is_ascending(received)
      and every position: Int { received.has(position) == positions.has(position) }
  )
}

// Whether a message for each of these runs would fit, and together they'd have just these hauls.
spec fn is_plan(
  tables: Tables,
  report: Report,
  runs: [Run],
  max_size: Int,
  positions: [Int],
) -> Bool {
  (every run in runs {
    0 <= run.first <= run.last < report.hauls.size
      and size_of(tables, report, run.first, run.last + 1) <= max_size
      and every position in run.first..run.last + 1 { positions.has(position) }
  }) and every position in positions { is_in_runs(runs, position) }
}

// A boat is never refused, or made to pay for another message, where some other way of splitting
// its report between hauls would have avoided that. A day with no hauls still takes one message.
pub fn no_split_is_better(tables: Tables, report: Report, max_size: Int, runs: [Run]) -> Bool {
  proved require is_allowed_report(tables, report)

  spec sent = checked_report(tables, report)
  proved require is_plan(tables, sent, runs, max_size, all_positions(report))
  proved require report.hauls.size > 0 or size_of(tables, sent, 0, 0) <= max_size

  claim result

  prove every i in 0..sent.hauls.size { size_of(tables, sent, i, i + 1) <= max_size } by {
    fits_alone(tables, sent, runs, max_size, all_positions(report), i)
  }

  messages = pack(tables, report, max_size) catch _ { return false }
  if report.hauls.is_empty() { return messages.size == 1 }
  proof one_run_each(tables, sent, messages, runs, max_size, all_positions(report))
  messages.size <= runs.size
}

// Nor is a boat refused, or made to pay for another message, where some other way of sending just
// the hauls that were asked for would have avoided that.
pub fn no_plan_is_better(
  tables: Tables,
  report: Report,
  max_size: Int,
  positions: [Int],
  runs: [Run],
) -> Bool {
  proved require is_allowed_report(tables, report)
  proved require is_plan(tables, checked_report(tables, report), runs, max_size, positions)

  claim result

  spec sent = checked_report(tables, report)
  prove every position in positions {
    size_of(tables, sent, position, position + 1) <= max_size
  } by {
    fits_alone(tables, sent, runs, max_size, positions, position)
  }

  messages = pack_only(tables, report, max_size, positions) catch _ { return false }
  if report.hauls.size > 0 {
    proof one_run_each(tables, sent, messages, runs, max_size, positions)
  }

  messages.size <= runs.size
}

// A correction's message is at most 2 bytes longer than a first report's with the same hauls. It
// has a zero straight after its version, and the last build from before there were revisions
// refuses any that does.
pub proof fn correction_is_tagged(tables: Tables, header: Header, hauls: [Haul]) {
  require 1 <= header.revision <= 99

  spec corrected = message_for(tables, header, hauls)
  claim corrected.size <= message_for(tables, Header { ..header, revision: 0 }, hauls).size + 2
  claim (leb128.encoding(Int(tables.version)) + [0]).is_prefix_of(corrected)
}

// A message that was packed with one version of the tables is refused by any other.
pub fn other_tables_refuse(
  aboard: Tables,
  ashore: Tables,
  report: Report,
  max_size: Int,
  only: List<Int>?,
) -> Bool {
  require aboard.version != ashore.version

  claim result

  messages = (if only is some(positions) {
    pack_only(aboard, report, max_size, positions)
  } else {
    pack(aboard, report, max_size)
  }) catch _ {
    return true
  }

  for message in messages {
    _ = unpack(ashore, message) catch problem {
      if problem != :other_version(aboard.version) { return false }
      continue
    }

    return false
  }

  true
}

// Neither the order of arrival nor a repeated message changes a day, and nor does an unreadable
// one.
pub fn only_contents_matter(tables: Tables, a: [List<u8>], b: [List<u8>]) -> Bool {
  proved require every message in a { b.has(message) or not is_readable(tables, message) }
  proved require every message in b { a.has(message) or not is_readable(tables, message) }

  claim result

  first = gather(tables, a).entries
  second = gather(tables, b).entries
  spec from_a = arrivals_in(tables, a)
  spec from_b = arrivals_in(tables, b)
  proof entries_are_unique(first, from_a, second, from_b)
  first == second
}

// Whether a message can be read, and names this vessel and day.
spec fn is_for(tables: Tables, message: [u8], vessel: Int, day: Int) -> Bool {
  any record: Record {
    says(tables, message, record.header, record.hauls)
      and record.header.vessel == vessel
      and record.header.day == day
  }
}

// A boat is never shown traffic that isn't its own. Whatever two piles have from other vessels,
// from other days or that's unreadable, a day with the same messages in both has the same traffic.
pub fn others_cost_nothing(
  tables: Tables,
  a: [List<u8>],
  b: [List<u8>],
  vessel: Int,
  day: Int,
) -> Bool {
  proved require every message in a { b.has(message) or not is_for(tables, message, vessel, day) }
  proved require every message in b { a.has(message) or not is_for(tables, message, vessel, day) }

  claim result

  spec from_a = arrivals_in(tables, a)
  spec from_b = arrivals_in(tables, b)
  proof same_arrivals(tables, a, from_a, b, from_b, vessel, day)

  in_a = gather(tables, a).entries
  in_b = gather(tables, b).entries
  first = in_a.first_where(each => each.vessel == vessel and each.day == day) else return true
  prove from_b.has(of_day(from_a, vessel, day)[0])
  prove days_of(in_b).has((vessel, day))
  second = in_b.first_where(each => each.vessel == vessel and each.day == day) else return false
  proof entry_is_unique(first, of_day(from_a, vessel, day), second, of_day(from_b, vessel, day))
  first.traffic == second.traffic
}

// Whether a record has this report's header, and some of its hauls in their places.
spec fn is_part_of(record: Record, report: Report) -> Bool {
  first = record.header.first_haul
  0 <= first <= report.hauls.size - record.hauls.size
    and record.header == report.header(first)
    and record.hauls == report.hauls[first..first + record.hauls.size]
}

// Whether an entry has the report's own hauls, or lacks one that none of its records has.
spec fn is_true_to(entry: Entry, report: Report, records: [Record]) -> Bool {
  entry.revision == report.revision and match entry.status {
    :complete(day) => day.hauls == report.hauls
    :incomplete(_) => any position in 0..report.hauls.size {
      every record in records {
        not (is_part_of(record, report) and covers(record, position))
      }
    }
    :in_conflict => false
  }
}

// The office never books quota for anything but the boat's latest report, whatever is left in the
// pile from earlier ones, and it never holds that report up once all of its hauls have come.
pub fn latest_report_is_booked(
  tables: Tables,
  pile: [List<u8>],
  latest: Report,
) -> ProofOnly<Bool> {
  proved require any arrival in arrivals_in(tables, pile) { is_part_of(arrival.record, latest) }
  proved require every arrival in of_day(arrivals_in(tables, pile), latest.vessel, latest.day) {
    arrival.record.header.revision < latest.revision or is_part_of(arrival.record, latest)
  }

  claim result

  entries = gather(tables, pile).entries
  spec own = of_day(arrivals_in(tables, pile), latest.vessel, latest.day)
  entry = entries.first_where(each => each.vessel == latest.vessel and each.day == latest.day)
    else return proof_only(false)

  proof entry_is_true(entry, latest, own)
  proof_only(is_true_to(entry, latest, records_of(own)))
}

// A boat and an office that list the same entries in different orders get the same tables.
pub fn order_is_ignored(aboard: Definition, ashore: Definition) -> Bool {
  proved require aboard
    == Definition { ..ashore, areas: aboard.areas, gears: aboard.gears, species: aboard.species }
  proved require is_permutation(aboard.areas, ashore.areas)
  proved require is_permutation(aboard.gears, ashore.gears)
  proved require is_permutation(aboard.species, ashore.species)

  claim result

  first = Tables.new(aboard) catch _ { return true }
  second = Tables.new(ashore) catch _ { return false }
  proof permutation_sorted(first.areas, second.areas, (a, b) => a < b)
  proof permutation_sorted(first.gears, second.gears, (a, b) => a < b)
  proof permutation_sorted(first.species, second.species, (a, b) => a.code < b.code)
  prove first.presence == second.presence
  first == second
}
