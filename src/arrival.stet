// A readable message from a pile, which is what all of gathering works on.

must only panic explicitly

import ./message { Record }
import ./totals { can_be_added }

// A message that arrived, and what it says.
pub data Arrival { message: [u8], record: Record }

// Whether a record's numbers are ones that some tables could allow.
pub spec fn is_sound(record: Record) -> Bool {
  0 <= record.header.first_haul
    and record.header.first_haul + record.hauls.size <= record.header.haul_count <= u32.max_value()
    and every haul in record.hauls { can_be_added(haul) }
}

pub spec fn records_of(arrivals: [Arrival]) -> [Record] { arrivals.map(arrival => arrival.record) }

// The vessel and the day that a message names.
pub spec fn day_of(arrival: Arrival) -> (Int, Int) {
  (arrival.record.header.vessel, arrival.record.header.day)
}

pub spec fn of_day(arrivals: [Arrival], vessel: Int, day: Int) -> [Arrival] {
  arrivals.filter(arrival => day_of(arrival) == (vessel, day))
}
