// Measures what one boat's day took to send.

must only panic explicitly

import ./arrival { Arrival }

// A day's messages at any revision, and the sum of their whole lengths. `superseded` is how many of
// those bytes are in messages below the day's highest revision.
pub data Traffic { messages: Size, bytes: Size, superseded: Size }

spec fn bytes_in(arrivals: [Arrival]) -> Int { arrivals.sum(arrival => arrival.message.size) }

// Whether this is the traffic of just these messages, for a day that's now at this revision.
pub spec fn is_traffic_of(traffic: Traffic, arrivals: [Arrival], revision: Int) -> Bool {
  traffic.messages == arrivals.size
    and traffic.bytes == bytes_in(arrivals)
    and traffic.superseded
      == bytes_in(arrivals.filter(arrival => arrival.record.header.revision < revision))
}

pub fn traffic_of(arrivals: [Arrival], revision: Int) -> Traffic {
  claim is_traffic_of(result, arrivals, revision)

  // The bytes are joined and then measured, since a list's size can't overflow as a sum could.
  var all = List<u8>(), superseded = List<u8>()
  for arrival in arrivals {
    all.extend(arrival.message)
    if arrival.record.header.revision < revision { superseded.extend(arrival.message) }
  }

  Traffic { messages: arrivals.size, bytes: all.size, superseded: superseded.size }
}
