// Why a pile's entries depend only on which messages it has.

part of proved

import /src/pile { are_arrivals_of, are_entries_of, days_of }

proof fn entries_are_unique(a: [Entry], from_a: [Arrival], b: [Entry], from_b: [Arrival]) {
  require are_entries_of(a, from_a), are_entries_of(b, from_b), is_permutation(from_a, from_b)
  require every arrival in from_a { is_sound(arrival.record) }

  claim a == b

  // Each list has the other's days, and both are sorted, so their entries line up.
  has_days_of(a, from_a, b, from_b)
  has_days_of(b, from_b, a, from_a)
  same_members_sorted(days_of(a), days_of(b), (x, y) => x < y)
  prove every i, entry in a { entry == b[i] } by {
    entry_is_unique(
      entry,
      of_day(from_a, entry.vessel, entry.day),
      b[i],
      of_day(from_b, entry.vessel, entry.day),
    )
  }
}

proof fn has_days_of(a: [Entry], from_a: [Arrival], b: [Entry], from_b: [Arrival]) {
  require are_entries_of(a, from_a), are_entries_of(b, from_b), is_permutation(from_a, from_b)

  claim every day in days_of(a) { days_of(b).has(day) }
}

proof fn same_arrivals(
  tables: Tables,
  a: [List<u8>],
  from_a: [Arrival],
  b: [List<u8>],
  from_b: [Arrival],
  vessel: Int,
  day: Int,
) {
  require are_arrivals_of(tables, from_a, a), are_arrivals_of(tables, from_b, b)
  require every message in a { b.has(message) or not is_for(tables, message, vessel, day) }
  require every message in b { a.has(message) or not is_for(tables, message, vessel, day) }

  spec own_a = of_day(from_a, vessel, day)
  spec own_b = of_day(from_b, vessel, day)
  claim is_permutation(own_a, own_b)

  // A message for this day in one pile is also in the other.
  prove every arrival in own_a {
    is_for(tables, arrival.message, vessel, day) and from_b.has(arrival)
  }

  // The same goes the other way.
  prove every arrival in own_b {
    is_for(tables, arrival.message, vessel, day) and from_a.has(arrival)
  }

  // So the two lists have the same members, and neither has a repeat.
  prove every arrival in own_a { own_b.has(arrival) }
  prove every arrival in own_b { own_a.has(arrival) }
  prove own_a.all_distinct(arrival => arrival.message)
    and own_b.all_distinct(arrival => arrival.message)
}
