// Why a pile's entries depend only on which records it has.

part of proved

import /src/day { entry_is_unique, is_sound }
import /src/pile { are_entries_of, days_of, of_day }

proof fn entries_are_unique(a: [Entry], from_a: [Record], b: [Entry], from_b: [Record]) {
  require are_entries_of(a, from_a), are_entries_of(b, from_b), have_same_members(from_a, from_b)
  require every record in from_a { is_sound(record) }

  claim a == b

  has_days_of(a, from_a, b, from_b)
  has_days_of(b, from_b, a, from_a)
  same_members_sorted(days_of(a), days_of(b), (x, y) => x < y)
  prove every i, entry in a { entry == b[i] } by {
    prove days_of(a)[i] == days_of(b)[i]
    entry_is_unique(
      entry,
      of_day(from_a, entry.vessel, entry.day),
      b[i],
      of_day(from_b, entry.vessel, entry.day),
    )
  }
}

proof fn has_days_of(a: [Entry], from_a: [Record], b: [Entry], from_b: [Record]) {
  require are_entries_of(a, from_a), are_entries_of(b, from_b), have_same_members(from_a, from_b)

  claim every day in days_of(a) { days_of(b).has(day) }

  prove every entry in a { days_of(b).has((entry.vessel, entry.day)) } by {
    prove from_b.has(of_day(from_a, entry.vessel, entry.day)[0])
  }
}
