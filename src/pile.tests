import /catchpack { pack }
import ./report { Report }
import ./runs { Run }
import ./samples { cod, haul_of, small_tables }
import ./traffic { Traffic }

// Returns the two messages of a day with two hauls.
fn messages_of(vessel: Int, day: Int) -> List<List<u8>> {
  hauls = List.filled(2, haul_of([(cod, vessel + day)]))
  pack(small_tables(), Report { vessel, day, hauls }, 9)
}

test "an empty pile gives no entries" {
  expect gather(small_tables(), []) == Gathered { entries: [], unreadable: [] }
}

test "each vessel and day gets one entry of its own hauls, sorted by vessel and then day" {
  days = [(1999, 1), (1000, 365), (1999, 365), (1000, 2), (1999, 1)]
  pile = days.flat_map(((vessel, day)) => messages_of(vessel, day))
  entries = gather(small_tables(), pile).entries
  expect entries.map(entry => (entry.vessel, entry.day))
    == [(1000, 2), (1000, 365), (1999, 1), (1999, 365)]

  for entry in entries {
    expect entry.status is :complete(day) and day.totals[0].kg == 2 * (entry.vessel + entry.day)
  }
}

test "a message counts once in the traffic, however often it's repeated or sent again" {
  [first, second] = messages_of(1277, 42) else panic("the day takes two messages")
  expect gather(small_tables(), [first, second, first, first]).entries[0].traffic
    == Traffic { messages: 2, bytes: first.size + second.size, superseded: 0 }
}

test "a day's traffic has nothing from another vessel, another day or an unreadable message" {
  own = messages_of(1277, 42)
  others = each(
    messages_of(1278, 42),
    messages_of(1277, 43),
    pack(small_tables(), Report { vessel: 1278, day: 42, hauls: [], revision: 1 }, 9),
    own.map(message => concat([[8], message[1..]])),
  )

  expect gather(small_tables(), others + own).entries[0].traffic
    == Traffic { messages: 2, bytes: own[0].size + own[1].size, superseded: 0 }
}

test "an unreadable message is listed each time, with its place and reason, and affects no day" {
  [first, second] = messages_of(1277, 42) else panic("the day takes two messages")
  other_version = concat([[8], second[1..]])
  gathered = gather(small_tables(), [other_version, first, [], other_version])
  expect gathered.unreadable == [
    BadMessage { place: 0, reason: :other_version(8) },
    BadMessage { place: 2, reason: :damaged },
    BadMessage { place: 3, reason: :other_version(8) },
  ]

  expect gathered.entries == gather(small_tables(), [first]).entries
  expect gathered.entries[0].status is :incomplete(day)
    and day.missing == [Run { first: 1, last: 1 }]
}
