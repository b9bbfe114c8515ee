// The laws that tie the library's calls together. Nothing here is part of the library.

import ./catchpack { Report, boundary, checked_report, is_same_report, pack }
import ./src/hauls { Haul }
import ./src/message { Header, unpack }
import ./src/tables { Definition, Tables }

// Each message of a packed report can be read with no other. It has the report's vessel, day and
// number of hauls, and says where its own hauls belong. Together they have each haul just once,
// with the same area, gear, species and weights.
pub fn report_comes_back(tables: Tables, report: Report, max_size: Int) -> ProofOnly<Bool> {
  claim result

  messages = pack(tables, report, max_size) catch _ { return proof_only(true) }
  spec sent = checked_report(tables, report)

  var hauls = List<Haul>()
  for i, message in messages {
    invariant hauls.size == boundary(tables, messages, i, report.hauls.size)
    invariant hauls.size <= sent.hauls.size and hauls == sent.hauls[..hauls.size]

    record = unpack(tables, message) catch _ { return proof_only(false) }
    Report { vessel, day, .. } = report
    header = Header { vessel, day, haul_count: report.hauls.size, first_haul: hauls.size }
    if record.header != header { return proof_only(false) }
    hauls.extend(record.hauls)
  }

  proof_only(is_same_report(Report { vessel: report.vessel, day: report.day, hauls }, report))
}

// A message that was packed with one version of the tables is refused by any other.
pub fn other_tables_refuse(aboard: Tables, ashore: Tables, report: Report, max_size: Int) -> Bool {
  require aboard.version != ashore.version

  claim result

  messages = pack(aboard, report, max_size) catch _ { return true }
  for message in messages {
    _ = unpack(ashore, message) catch problem {
      if problem != :other_version(aboard.version) { return false }
      continue
    }

    return false
  }

  true
}

// A boat and an office that list the same entries in different orders get the same tables.
pub fn order_is_ignored(aboard: Definition, ashore: Definition) -> Bool {
  proved require aboard
    == Definition { ..ashore, areas: aboard.areas, gears: aboard.gears, species: aboard.species }
  proved require is_permutation(aboard.areas, ashore.areas)
  proved require is_permutation(aboard.gears, ashore.gears)
  proved require is_permutation(aboard.species, ashore.species)

  claim result

  first = Tables.new(aboard) catch _ { return true }
  second = Tables.new(ashore) catch _ { return false }
  proof permutation_sorted(first.areas, second.areas, (a, b) => a < b)
  proof permutation_sorted(first.gears, second.gears, (a, b) => a < b)
  proof permutation_sorted(first.species, second.species, (a, b) => a.code < b.code)
  prove first.presence == second.presence
  first == second
}
