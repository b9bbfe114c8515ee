import ./src/hauls { Haul }
import ./src/message { Record, unpack }
import ./src/report { BadHaul }
import ./src/samples {
  cod, haddock, halibut, haul_of, redfish, saithe, small_definition, small_tables,
}
import ./src/tables { Definition, Range }

fn report_of(hauls: [Haul]) -> Report { Report { vessel: 1277, day: 42, hauls } }

fn full_haul() -> Haul {
  haul_of([(cod, 10_000), (haddock, 5000), (saithe, 1), (redfish, 0), (halibut, 109)])
}

fn three_hauls() -> Report {
  report_of([haul_of([(cod, 1234), (halibut, 40)]), haul_of([]), full_haul()])
}

fn records_of(messages: [List<u8>]) -> List<Record> {
  messages.map(message => unpack(small_tables(), message))
}

test "a report that fits takes one message" {
  report = three_hauls()
  expect records_of(pack(small_tables(), report, 340))
    == [Record { header: report.header(0), hauls: report.hauls }]
}

test "a report that's one byte too long is split between hauls" {
  report = three_hauls()
  whole = pack(small_tables(), report, 340)
  expect pack(small_tables(), report, whole[0].size) == whole
  expect records_of(pack(small_tables(), report, whole[0].size - 1)) == [
    Record { header: report.header(0), hauls: report.hauls[..2] },
    Record { header: report.header(2), hauls: report.hauls[2..] },
  ]
}

test "equal hauls are told apart by their positions" {
  records = records_of(pack(small_tables(), report_of(List.filled(99, full_haul())), 16))
  expect records.map(record => record.header.first_haul) == List.filled_by(99, i => i)
  expect records.all(record => record.header.haul_count == 99 and record.hauls == [full_haul()])
}

test "a day with no hauls takes one message" {
  report = report_of([])
  expect records_of(pack(small_tables(), report, 5))
    == [Record { header: report.header(0), hauls: [] }]

  expect pack(small_tables(), report, each(4, 0, -1)) fails :header_too_long(5)
}

test "a haul that doesn't fit alone is refused, with the size that it needs" {
  // The last haul's radices and the header's multiply to just under 2^91, so the number takes 12
  // bytes after the version's one.
  last = LongHaul { position: 2, size: 13 }
  expect pack(small_tables(), three_hauls(), 12) fails problem and problem == :haul_too_long(last)
  expect pack(small_tables(), three_hauls(), 13) succeeds

  no_room = each(0, Int.min_value())
  expect pack(small_tables(), three_hauls(), no_room) fails :haul_too_long(haul)
    and haul.position == 0
}

test "one weight out of range refuses the whole report, and says where it is" {
  expect pack(
    small_tables(),
    report_of([full_haul(), haul_of([(halibut, 110)])]),
    340,
  ) fails problem and "{problem}" == "haul 2: 110 kg is out of range for species 21"
}

test "a vessel, a day or a number of hauls outside the tables is refused" {
  report = three_hauls()
  expect pack(
    small_tables(),
    Report { ..report, vessel: each(999, 2000) },
    340,
  ) fails :vessel_out_of_range

  expect pack(small_tables(), Report { ..report, day: each(0, 366) }, 340) fails :day_out_of_range
  expect pack(small_tables(), report_of(List.filled(100, haul_of([]))), 340) fails :too_many_hauls
}

test "a revision outside 0 to 99 is refused" {
  report = Report { ..three_hauls(), revision: each(-1, 100, 256, Int.min_value()) }
  expect pack(small_tables(), report, 340) fails :revision_out_of_range
}

test "each message of a correction gives its revision, in 2 bytes that count toward the limit" {
  report = Report { ..three_hauls(), revision: each(1, 99) }
  expect pack(small_tables(), report, 14) fails :haul_too_long(LongHaul { position: 2, size: 15 })
  expect records_of(pack(small_tables(), report, 15)) == [
    Record { header: report.header(0), hauls: report.hauls[..2] },
    Record { header: report.header(2), hauls: report.hauls[2..] },
  ]

  expect pack(small_tables(), Report { ..report, hauls: [] }, 6) fails :header_too_long(7)
}

test "hauls that are sent again go once each and in order, and only neighbours share a message" {
  report = Report { ..report_of(List.filled(5, full_haul())), revision: each(0, 7) }
  expect records_of(pack_only(small_tables(), report, 340, [4, 1, 0, 4, 1])) == [
    Record { header: report.header(0), hauls: report.hauls[..2] },
    Record { header: report.header(4), hauls: report.hauls[4..] },
  ]
}

test "asking for every haul gives the messages of the whole report" {
  max_size = each(13..25)
  expect pack_only(small_tables(), three_hauls(), max_size, [2, 1, 0])
    == pack(small_tables(), three_hauls(), max_size)
}

test "asking for no hauls gives no messages, even on a day with none" {
  expect pack_only(small_tables(), each(three_hauls(), report_of([])), each(340, 0), []) == []
}

test "a position that the report lacks is refused" {
  position = each(-1, 3, Int.min_value(), Int.max_value())
  expect pack_only(small_tables(), three_hauls(), 340, [0, position]) fails problem
    and problem == :no_such_haul(position)

  expect pack_only(small_tables(), report_of([]), 340, [0]) fails :no_such_haul(0)
  expect Refusal.no_such_haul(Int.max_value()).describe()
    == "the report has no haul 9223372036854775808"
}

test "only the hauls that were asked for have to fit, but all are checked" {
  expect pack_only(small_tables(), three_hauls(), 12, [0, 1]) succeeds
  expect pack_only(small_tables(), three_hauls(), 12, [0, 2]) fails :haul_too_long(LongHaul {
    position: 2,
    size: 13,
  })

  report = report_of([full_haul(), haul_of([(halibut, 110)])])
  positions: List<Int> = each([], [0])
  expect pack_only(small_tables(), report, 340, positions) fails :bad_haul(BadHaul {
    position: 1,
    ..,
  })
}

// README.md warns of this. Only the version is sent, and nothing else about the tables.
test "tables that changed without a new version misread a message" {
  next_year = Tables.new(Definition { ..small_definition(), days: Range { min: 366, max: 730 } })
  expect unpack(next_year, pack(small_tables(), three_hauls(), 340)[0]).header.day == 42 + 365
}
