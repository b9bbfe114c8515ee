// Sorts a pile of messages, from any boats and days, into an entry for each vessel and day.

must only panic explicitly

import ./day { Entry, entry_of }
import ./message { Record, Unreadable, unpack }
import ./tables { Tables }

// The entries are sorted by vessel and then day, and the unreadable messages by their places.
pub data Gathered { entries: List<Entry>, unreadable: List<BadMessage> }

// A place in the pile counts from 0.
pub data BadMessage { place: Size, reason: Unreadable }

// Puts each boat's day together. The messages may be in any order, and may be repeated. Nothing is
// kept between calls. The caller owns the result.
export fn gather(tables: Tables, pile: [List<u8>]) -> Gathered {
  claim never panics
  claim terminates

  (records, unreadable) = read_pile(tables, pile)
  Gathered { entries: entries_of(records), unreadable }
}

fn read_pile(tables: Tables, pile: [List<u8>]) -> (List<Record>, List<BadMessage>) {
  var records = List<Record>(), unreadable = List<BadMessage>()
  for place, message in pile {
    record = unpack(tables, message) catch reason {
      unreadable.push(BadMessage { place, reason })
      continue
    }

    records.push(record)
  }

  (records, unreadable)
}

fn entries_of(records: [Record]) -> List<Entry> {
  days = records.group_by(record => (record.header.vessel, record.header.day))
  days.keys().sorted().map(key => entry_of(days[key]))
}
