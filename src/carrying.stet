// What it means for messages to carry a report's hauls, or to have no room for them. It's only for
// the claims on `pack` and `pack_only`, and the laws about them.

import ./format { message_for }
import ./message { end_in, first_haul_in, says }
import ./report { LongHaul, Refusal, Report }
import ./tables { Tables }

// Whether a message has just the report's hauls from `first` up to `end`.
pub spec fn is_excerpt(
  tables: Tables,
  message: [u8],
  report: Report,
  first: Int,
  end: Int,
) -> Bool {
  0 <= first <= end <= report.hauls.size
    and says(tables, message, report.header(first), report.hauls[first..end])
}

// How many bytes a message with the report's hauls from `first` up to `end` takes.
pub spec fn size_of(tables: Tables, report: Report, first: Int, end: Int) -> Int {
  if not (0 <= first <= end <= report.hauls.size) { return 0 }
  message_for(tables, report.header(first), report.hauls[first..end]).size
}

// Whether a refusal gives the true size of a message that's too long, and can't be split.
pub spec fn lacks_room(tables: Tables, report: Report, max_size: Int, problem: Refusal) -> Bool {
  match problem {
    :haul_too_long(LongHaul { position, size }) => position < report.hauls.size
      and size == size_of(tables, report, position, position + 1)
      and size > max_size
    :header_too_long(size) =>
      report.hauls.size == 0 and size == size_of(tables, report, 0, 0) and size > max_size
    else => false
  }
}

// Whether a message that stops before haul `end` has no room for it, or that's the report's end.
pub spec fn is_full(tables: Tables, report: Report, first: Int, end: Int, max_size: Int) -> Bool {
  end == report.hauls.size or size_of(tables, report, first, end + 1) > max_size
}

// Whether a refusal names a position that was asked for, and says truly why it can't be sent.
pub spec fn cannot_send(
  tables: Tables,
  report: Report,
  max_size: Int,
  positions: [Int],
  problem: Refusal,
) -> Bool {
  match problem {
    :no_such_haul(position) => positions.has(position) and not (0 <= position < report.hauls.size)
    :haul_too_long(haul) =>
      positions.has(haul.position) and lacks_room(tables, report, max_size, problem)
    else => false
  }
}

// Whether a message fits, has only hauls that were asked for, and has no room for the next of those
// if it's a neighbour. Only a day with no hauls has a message with none.
pub spec fn is_full_of(
  tables: Tables,
  message: [u8],
  report: Report,
  max_size: Int,
  positions: [Int],
) -> Bool {
  first = first_haul_in(tables, message)
  end = end_in(tables, message)
  message.size <= max_size
    and (first < end or report.hauls.size == 0)
    and is_excerpt(tables, message, report, first, end)
    and (every position in first..end { positions.has(position) })
    and (not positions.has(end) or is_full(tables, report, first, end, max_size))
}

// Whether the messages have just the hauls below `end` that were asked for, each once and in order.
pub spec fn carries(
  tables: Tables,
  messages: [List<u8>],
  report: Report,
  max_size: Int,
  positions: [Int],
  end: Int,
) -> Bool {
  (every message in messages {
    is_full_of(tables, message, report, max_size, positions) and end_in(tables, message) <= end
  })
    and (every j in 0..messages.size {
      every i in 0..j {
        end_in(tables, messages[i]) <= first_haul_in(tables, messages[j])
      }
    })
    and every position in positions {
      position >= end or any message in messages {
        first_haul_in(tables, message) <= position < end_in(tables, message)
      }
    }
}

// `pack` is asked for every haul.
pub spec fn all_positions(report: Report) -> [Int] {
  claim every position: Int { result.has(position) == (0 <= position < report.hauls.size) }

  positions = range_list(0, report.hauls.size)
  prove every position in 0..report.hauls.size { positions[position] == position }
  positions
}
