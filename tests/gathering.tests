// Compares `gather` with a slow, plain office that works from what the boats meant to send, and
// never reads a message. There are few boats, days, revisions and hauls, so that they often clash.

import random { Rng }
import /catchpack { pack, pack_only }
import /src/day { CompleteDay, Entry, IncompleteDay, Status }
import /src/hauls { Haul }
import /src/merge { PlacedHaul }
import /src/pile { gather }
import /src/report { Report }
import /src/runs { Run }
import /src/samples { cod, haddock, halibut, haul_of, redfish, saithe, small_tables }
import /src/totals { Total }
import /src/traffic { Traffic }

// A report, the positions of its hauls that reached the office, and the messages that had them.
data Delivery { report: Report, positions: List<Int>, messages: List<List<u8>> }

fn plain_totals(hauls: [Haul]) -> List<Total> {
  catches = hauls.flat_map(haul => haul.catches)
  [cod, haddock, saithe, redfish, halibut].filter_map(species => {
    listed = catches.filter(item => item.species == species)
    if listed.is_empty() { return none }
    Total { species, kg: u64(listed.sum(item => item.kg)) }
  })
}

fn plain_status(deliveries: [Delivery]) -> Status {
  haul_count = deliveries[0].report.hauls.size
  if deliveries.any(delivery => delivery.report.hauls.size != haul_count) { return :in_conflict }

  var arrived = List<PlacedHaul>(), missing = List<Run>()
  for position in 0..haul_count {
    copies = deliveries
      .filter(delivery => delivery.positions.has(position))
      .map(delivery => delivery.report.hauls[position])

    if copies.first() is some(haul) {
      if copies.any(other => other != haul) { return :in_conflict }
      arrived.push(PlacedHaul { position, haul })
    } else if missing.last()?.last == position - 1 {
      missing[missing.size - 1].last = position
    } else {
      missing.push(Run { first: position, last: position })
    }
  }

  if arrived.size < haul_count {
    return :incomplete(IncompleteDay { haul_count, arrived, missing })
  }

  hauls = arrived.map(placed => placed.haul)
  :complete(CompleteDay { totals: plain_totals(hauls), hauls })
}

fn plain_traffic(deliveries: [Delivery], revision: Int) -> Traffic {
  var traffic = Traffic { messages: 0, bytes: 0, superseded: 0 }, counted = List<List<u8>>()
  for delivery in deliveries {
    for message in delivery.messages {
      if counted.has(message) { continue }
      counted.push(message)
      traffic.messages += 1
      traffic.bytes += message.size
      if delivery.report.revision < revision { traffic.superseded += message.size }
    }
  }

  traffic
}

fn plain_entries(deliveries: [Delivery]) -> List<Entry> {
  var entries = List<Entry>()
  for vessel in [1000, 1001] {
    for day in [1, 2] {
      own = deliveries.filter(each => each.report.vessel == vessel and each.report.day == day)
      revision = own.map(each => each.report.revision).max() else continue
      status = plain_status(own.filter(each => each.report.revision == revision))
      entries.push(Entry { vessel, day, revision, status, traffic: plain_traffic(own, revision) })
    }
  }

  entries
}

fn random_report(edit rng: Rng) -> Report {
  hauls: List<Haul> = [
    haul_of([]),
    haul_of([(cod, 1)]),
    haul_of([(cod, 2), (redfish, 0)]),
    haul_of([(cod, 10_000), (haddock, 5000), (halibut, 109)]),
  ]

  Report {
    vessel: 1000 + rng.below(2),
    day: 1 + rng.below(2),
    hauls: List.filled_by(rng.below(6), _ => hauls[rng.below(hauls.size)]),
    revision: [0, 0, 1, 99][rng.below(4)],
  }
}

test "gather agrees with the plain office, in any order and with any repeats" (seed: Int) {
  var rng = random.new(seed), deliveries = List<Delivery>(), pile = List<List<u8>>()
  tables = small_tables()
  for _ in 0..rng.below(8) {
    var report = random_report(edit rng)
    for _ in 0..1 + rng.below(3) {
      count = report.hauls.size
      positions = List.filled_by(rng.below(count + 1), _ => rng.below(count))
      messages = if count == 0 {
        pack(tables, report, 340)
      } else {
        pack_only(tables, report, 14 + rng.below(10), positions)
      }

      if not messages.is_empty() { deliveries.push(Delivery { report, positions, messages }) }
      pile.append(messages)

      // Now and then, a skipper changes a haul and forgets to give a new revision.
      if count > 0 and rng.below(4) == 0 { report.hauls[rng.below(count)].gear = 1 }
    }
  }

  expected = plain_entries(deliveries)
  expect gather(tables, pile).entries == expected

  pile.append(pile.filter(_ => rng.below(2) == 0))
  rng.shuffle(edit pile)
  expect gather(tables, pile).entries == expected
}
