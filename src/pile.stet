// Sorts a pile of messages, from any boats and days, into an entry for each vessel and day.

must only panic explicitly

import ./arrival { Arrival, day_of, is_sound, of_day }
import ./day { Entry, entry_of, is_entry_of }
import ./message { Record, Unreadable, is_marked, says, unpack }
import ./order { is_ascending }
import ./tables { Tables }

// The entries are sorted by vessel and then day, and the unreadable messages by their places.
pub data Gathered { entries: List<Entry>, unreadable: List<BadMessage> }

// A place in the pile counts from 0.
pub data BadMessage { place: Size, reason: Unreadable }

// Whether these are the pile's readable messages, each just once and with what it's read as.
pub spec fn are_arrivals_of(tables: Tables, arrivals: [Arrival], pile: [List<u8>]) -> Bool {
  arrivals.all_distinct(arrival => arrival.message) and every arrival: Arrival {
    arrivals.has(arrival)
      == (pile.has(arrival.message)
        and says(tables, arrival.message, arrival.record.header, arrival.record.hauls))
  }
}

// The pile's readable messages, as `gather` reads them.
pub spec fn arrivals_in(tables: Tables, pile: [List<u8>]) -> [Arrival] { read_pile(tables, pile).0 }

pub spec fn is_readable(tables: Tables, message: [u8]) -> Bool {
  any record: Record { says(tables, message, record.header, record.hauls) }
}

// Whether a message can't be read, and this is why.
spec fn is_reason(tables: Tables, message: [u8], reason: Unreadable) -> Bool {
  not is_readable(tables, message) and match reason {
    :other_version(version) => is_marked(message, version) and version != tables.version
    :damaged => every version: u64 { version == tables.version or not is_marked(message, version) }
  }
}

// Whether the list has just the messages that can't be read, in order and with their reasons.
spec fn are_unreadable(tables: Tables, listed: [BadMessage], pile: [List<u8>]) -> Bool {
  places = listed.map(bad => Int(bad.place))
  is_ascending(places)
    and (every bad in listed {
      bad.place < pile.size and is_reason(tables, pile[bad.place], bad.reason)
    })
    and every place, message in pile { is_readable(tables, message) or places.has(place) }
}

pub spec fn days_of(entries: [Entry]) -> [(Int, Int)] {
  entries.map(entry => (entry.vessel, entry.day))
}

// Whether each vessel and day that the messages name has one entry, in order, from just its own.
pub spec fn are_entries_of(entries: [Entry], arrivals: [Arrival]) -> Bool {
  days = days_of(entries)
  (every j in 0..days.size {
    every i in 0..j { days[i] < days[j] }
  })
    and (every arrival in arrivals { days.has(day_of(arrival)) })
    and every entry in entries {
      is_entry_of(entry, of_day(arrivals, entry.vessel, entry.day))
    }
}

// Puts each boat's day together. The messages may be in any order, and one that's repeated counts
// once, even in the traffic. Nothing is kept between calls. The caller owns the result.
export fn gather(tables: Tables, pile: [List<u8>]) -> Gathered {
  spec read = arrivals_in(tables, pile)
  claim are_arrivals_of(tables, read, pile) and are_entries_of(result.entries, read)
  claim are_unreadable(tables, result.unreadable, pile)

  claim never panics
  claim terminates

  (arrivals, unreadable) = read_pile(tables, pile)
  Gathered { entries: entries_of(arrivals), unreadable }
}

fn read_pile(tables: Tables, pile: [List<u8>]) -> (List<Arrival>, List<BadMessage>) {
  claim are_arrivals_of(tables, result.0, pile) and are_unreadable(tables, result.1, pile)
  claim every arrival in result.0 { is_sound(arrival.record) }

  var arrivals = List<Arrival>(), seen = Set<List<u8>>(), unreadable = List<BadMessage>()
  for place, message in pile {
    invariant are_arrivals_of(tables, arrivals, pile[..place])
    invariant are_unreadable(tables, unreadable, pile[..place])
    invariant every bytes: List<u8> {
      seen.has(bytes) == any arrival in arrivals { arrival.message == bytes }
    }

    if seen.has(message) { continue }
    record = unpack(tables, message) catch reason {
      unreadable.push(BadMessage { place, reason })
      continue
    }

    proof read_is_sound(tables, message, record)
    seen.add(message)
    arrivals.push(Arrival { message, record })
  }

  (arrivals, unreadable)
}

fn entries_of(arrivals: [Arrival]) -> List<Entry> {
  proved require every arrival in arrivals { is_sound(arrival.record) }

  claim are_entries_of(result, arrivals)

  // The claims check this key against `day_of`, so the two are spelled apart.
  days = arrivals.group_by(each => (each.record.header.vessel, each.record.header.day))
  prove every key, group in days { group == of_day(arrivals, key.0, key.1) }
  keys = days.keys().sorted()
  prove every key in keys {
    days.has(key) and days[key] == of_day(arrivals, key.0, key.1)
  }

  entries = keys.map(key => entry_of(days[key]))
  prove every i, entry in entries {
    (entry.vessel, entry.day) == keys[i] and is_entry_of(entry, days[keys[i]])
  }

  prove days_of(entries) == keys
  prove every j in 0..keys.size {
    every i in 0..j { keys[i] < keys[j] }
  }

  prove every arrival in arrivals { keys.has(day_of(arrival)) }

  entries
}

// The rest of this file is only for the proofs.

proof fn read_is_sound(tables: Tables, message: [u8], record: Record) {
  require says(tables, message, record.header, record.hauls)

  claim is_sound(record)
}
