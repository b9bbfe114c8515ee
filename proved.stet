// The laws that tie the library's calls together. Nothing here is part of the library.

part proofs/splits

import ./catchpack {
  Report, boundary, checked_report, is_allowed_report, is_same_report, pack, size_of,
}
import ./src/hauls { Haul }
import ./src/message { Header, unpack }
import ./src/tables { Definition, Tables }

// Each message of a packed report can be read with no other. It has the report's vessel, day,
// revision and number of hauls, and says where its own hauls belong. Together they have each haul
// just once, with the same area, gear, species and weights.
pub fn report_comes_back(tables: Tables, report: Report, max_size: Int) -> ProofOnly<Bool> {
  claim result

  messages = pack(tables, report, max_size) catch _ { return proof_only(true) }
  spec sent = checked_report(tables, report)

  var hauls = List<Haul>()
  for i, message in messages {
    invariant hauls.size == boundary(tables, messages, i, report.hauls.size)
    invariant hauls.size <= sent.hauls.size and hauls == sent.hauls[..hauls.size]

    record = unpack(tables, message) catch _ { return proof_only(false) }
    Report { vessel, day, revision, .. } = report
    header = Header { vessel, day, haul_count: report.hauls.size, first_haul: hauls.size, revision }
    if record.header != header { return proof_only(false) }
    hauls.extend(record.hauls)
  }

  proof_only(is_same_report(Report { ..report, hauls }, report))
}

// Whether cutting a report at these positions, from its start to its end, gives messages that fit.
spec fn is_split(tables: Tables, report: Report, cuts: [Int], max_size: Int) -> Bool {
  cuts.size >= 2
    and cuts[0] == 0
    and cuts[cuts.size - 1] == report.hauls.size
    and every i in 1..cuts.size {
      0 <= cuts[i - 1] <= cuts[i] <= report.hauls.size
        and size_of(tables, report, cuts[i - 1], cuts[i]) <= max_size
    }
}

// A boat is never refused, or made to pay for another message, where some other way of splitting
// its report between hauls would have avoided that.
pub fn no_split_is_better(tables: Tables, report: Report, max_size: Int, cuts: [Int]) -> Bool {
  proved require is_allowed_report(tables, report)
  proved require is_split(tables, checked_report(tables, report), cuts, max_size)

  claim result

  spec sent = checked_report(tables, report)
  prove every i in 0..sent.hauls.size { size_of(tables, sent, i, i + 1) <= max_size } by {
    fits_alone(tables, sent, cuts, max_size, i)
  }

  messages = pack(tables, report, max_size) catch _ { return false }
  proof stays_ahead(tables, sent, messages, cuts, max_size, min(messages.size, cuts.size - 1))
  messages.size <= cuts.size - 1
}

// A message that was packed with one version of the tables is refused by any other.
pub fn other_tables_refuse(aboard: Tables, ashore: Tables, report: Report, max_size: Int) -> Bool {
  require aboard.version != ashore.version

  claim result

  messages = pack(aboard, report, max_size) catch _ { return true }
  for message in messages {
    _ = unpack(ashore, message) catch problem {
      if problem != :other_version(aboard.version) { return false }
      continue
    }

    return false
  }

  true
}

// A boat and an office that list the same entries in different orders get the same tables.
pub fn order_is_ignored(aboard: Definition, ashore: Definition) -> Bool {
  proved require aboard
    == Definition { ..ashore, areas: aboard.areas, gears: aboard.gears, species: aboard.species }
  proved require is_permutation(aboard.areas, ashore.areas)
  proved require is_permutation(aboard.gears, ashore.gears)
  proved require is_permutation(aboard.species, ashore.species)

  claim result

  first = Tables.new(aboard) catch _ { return true }
  second = Tables.new(ashore) catch _ { return false }
  proof permutation_sorted(first.areas, second.areas, (a, b) => a < b)
  proof permutation_sorted(first.gears, second.gears, (a, b) => a < b)
  proof permutation_sorted(first.species, second.species, (a, b) => a.code < b.code)
  prove first.presence == second.presence
  first == second
}
