// Merges the hauls of records that may overlap, repeat each other or disagree.

must only panic explicitly

import ./arrival { is_sound }
import ./hauls { Haul }
import ./message { Record }
import ./order { is_ascending }

// A position in a report counts from 0.
pub data PlacedHaul { position: Int, haul: Haul }

pub spec fn covers(record: Record, position: Int) -> Bool {
  record.header.first_haul <= position < record.header.first_haul + record.hauls.size
}

spec fn has_haul(record: Record, position: Int, haul: Haul) -> Bool {
  covers(record, position) and record.hauls[position - record.header.first_haul] == haul
}

// Whether any of the records has this haul at this position.
pub spec fn was_sent(records: [Record], position: Int, haul: Haul) -> Bool {
  any record in records { has_haul(record, position, haul) }
}

// Whether no position has two different hauls.
pub spec fn hauls_agree(records: [Record]) -> Bool {
  every a in records {
    every b in records {
      every i, haul in a.hauls {
        position = a.header.first_haul + i
        if covers(b, position) { has_haul(b, position, haul) }
      }
    }
  }
}

pub spec fn placed_positions(arrived: [PlacedHaul]) -> [Int] {
  arrived.map(placed => placed.position)
}

// Whether these are the records' hauls and no others, each once and in order.
pub spec fn is_merge(arrived: [PlacedHaul], records: [Record]) -> Bool {
  is_ascending(placed_positions(arrived))
    and (every placed in arrived { was_sent(records, placed.position, placed.haul) })
    and every position: Int {
      if any record in records { covers(record, position) } {
        placed_positions(arrived).has(position)
      }
    }
}

// Returns each haul once, in order of position, or none if a position has two different hauls.
pub fn merged(records: [Record]) -> List<PlacedHaul>? {
  proved require every record in records { is_sound(record) }

  claim (result is not none) == hauls_agree(records)
  claim if result is some(arrived) { is_merge(arrived, records) }

  // A short message can say that its day has billions of hauls, so this isn't a list of them all.
  var hauls = Map<Int, Haul>()
  for done, record in records {
    invariant every position, haul in hauls { was_sent(records, position, haul) }
    invariant every earlier in records[..done] { is_kept(hauls, earlier, earlier.hauls.size) }

    for i, haul in record.hauls {
      invariant every position, kept in hauls { was_sent(records, position, kept) }
      invariant every earlier in records[..done] { is_kept(hauls, earlier, earlier.hauls.size) }
      invariant is_kept(hauls, record, i)

      position = record.header.first_haul + i
      if hauls.get(position) is some(earlier) {
        if earlier != haul { return none }
      } else {
        hauls[position] = haul
      }
    }
  }

  positions = hauls.keys().sorted()
  arrived = positions.map(position => PlacedHaul { position, haul: hauls[position] })
  prove placed_positions(arrived) == positions
  prove every position: Int {
    if hauls.has(position) { positions.has(position) }
  }

  prove every record in records {
    every position: Int {
      if covers(record, position) {
        hauls.get(position) == record.hauls[position - record.header.first_haul]
      }
    }
  }

  arrived
}

// The rest of this file is only for the proofs.

// Whether the map has the record's first `count` hauls.
spec fn is_kept(hauls: Map<Int, Haul>, record: Record, count: Int) -> Bool {
  every i, haul in record.hauls {
    if i < count { hauls.get(record.header.first_haul + i) == haul }
  }
}

pub proof fn merge_is_unique(a: [PlacedHaul], b: [PlacedHaul], records: [Record]) {
  require hauls_agree(records), is_merge(a, records), is_merge(b, records)

  claim a == b

  same_members_sorted(placed_positions(a), placed_positions(b), (x, y) => x < y)
}
