import ./samples { cod, haul_of }

fn cod_haul(kg: Int) -> Haul { haul_of([(cod, kg)]) }

// Returns a message of 5 bytes that's read as a haul of cod for each of these weights.
fn arrival_of(revision: Int, haul_count: Int, first_haul: Int, weights: [Int]) -> Arrival {
  header = Header { vessel: 1277, day: 42, haul_count, first_haul, revision }
  Arrival { message: "bytes".bytes, record: Record { header, hauls: weights.map(cod_haul) } }
}

fn complete(weights: [Int], kg: u64) -> Status {
  :complete(CompleteDay { hauls: weights.map(cod_haul), totals: [Total { species: cod, kg }] })
}

test "a haul that arrives twice counts once, however the messages were split" {
  arrivals = [
    arrival_of(0, 3, 1, [20, 20]),
    arrival_of(0, 3, 0, [10, 20]),
    arrival_of(0, 3, 2, [20]),
  ]
  expect entry_of(arrivals) == Entry {
    vessel: 1277,
    day: 42,
    revision: 0,
    status: complete([10, 20, 20], 50),
    traffic: Traffic { messages: 3, bytes: 15, superseded: 0 },
  }
}

test "a day with no hauls is complete" {
  expect entry_of([arrival_of(0, 0, 0, [])]).status
    == :complete(CompleteDay { hauls: [], totals: [] })
}

test "missing hauls are given as the longest runs, even if there are billions" {
  haul_count = each(8, 0xffff_ffff)
  arrivals = [arrival_of(0, haul_count, 5, [60]), arrival_of(0, haul_count, 2, [30, 40])]
  expect entry_of(arrivals).status == :incomplete(IncompleteDay {
    haul_count,
    arrived: [2, 3, 5].map(position => PlacedHaul { position, haul: cod_haul(10 * position + 10) }),
    missing: [
      Run { first: 0, last: 1 },
      Run { first: 4, last: 4 },
      Run { first: 6, last: haul_count - 1 },
    ],
  })
}

test "an earlier revision never fills a gap in a later one" {
  entry = entry_of([arrival_of(0, 2, 0, [10, 20]), arrival_of(1, 2, 1, [20])])
  expect entry.revision == 1
  expect entry.status is :incomplete(day) and day.missing == [Run { first: 0, last: 0 }]
  expect entry.traffic == Traffic { messages: 2, bytes: 10, superseded: 5 }
}

test "records that disagree are in conflict, even with hauls missing, until a higher revision" {
  first = arrival_of(4, 3, 0, [10, 20])
  other = each(arrival_of(4, 3, 1, [21]), arrival_of(4, 4, 2, [30]), arrival_of(4, 0, 0, []))
  expect entry_of([first, other, first]).status == :in_conflict
  expect entry_of([other, arrival_of(3, 1, 0, [5]), first]).status == :in_conflict
  expect entry_of([first, other, arrival_of(5, 1, 0, [5])]).status == complete([5], 5)
}
