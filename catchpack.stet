// Packs a fishing boat's daily report into satellite messages, and reads them back.
//
// Both ends make a `Tables` from the same definition. The boat calls `pack`, and sends each
// message, and `pack_only` to send some hauls again. The office calls `unpack` to read one message,
// and `gather` to put each boat's day together from a pile of them.
//
// This file has the boat's two calls, and src/report.stet has the report that they take. `Tables`
// is in src/tables.stet, `unpack` in src/message.stet and `gather` in src/pile.stet.

must only panic explicitly

import ./src/carrying {
  all_positions, cannot_send, carries, is_excerpt, is_full, is_full_of, lacks_room,
}
import ./src/haul_digits { push_haul }
import ./src/message { end_in, ends_after_hauls, first_haul_in, follows_format, holds_hauls, seal }
import ./src/number { Number }
import ./src/pile  // It exports `gather`.
import ./src/report {
  LongHaul, Refusal, Report, breaks_rule, checked_report, is_allowed_report, is_checked_report,
}
import ./src/tables { Tables }

// Checks a report, and packs it into messages of at most `max_size` bytes each. A report with no
// hauls takes one message. If anything in it is refused, so is the whole report. The caller owns
// the messages.
export fn pack(tables: Tables, report: Report, max_size: Int) -> List<List<u8>> fails Refusal {
  // What the tables don't allow is refused, and the only other reason is a real lack of room.
  claim if not is_allowed_report(tables, report) {
    fails problem and breaks_rule(tables, report, problem)
  }

  claim if is_allowed_report(tables, report) and fails problem {
    lacks_room(tables, checked_report(tables, report), max_size, problem)
  }

  claim if succeeds {
    1 <= result.size <= max(report.hauls.size, 1)
      and every message in result { message.size <= max_size }
  }

  // Each haul is in just one message, and a message only ends where the next haul wouldn't fit.
  claim if succeeds {
    carries(
      tables,
      result,
      checked_report(tables, report),
      max_size,
      all_positions(report),
      report.hauls.size,
    )
  }

  claim never panics
  claim terminates

  sorted = checked_report(tables, report)
  var messages = List<List<u8>>(), first: Size = 0
  loop {
    decreases sorted.hauls.size - first
    invariant messages.size <= first
    invariant carries(tables, messages, sorted, max_size, all_positions(report), first)

    (message, end) = fill_message(tables, sorted, first, sorted.hauls.size, max_size)
    messages.push(message)
    if end == sorted.hauls.size { return messages }
    first = end
  }
}

// Packs just the hauls at these positions, to send them again. Positions count from 0, may come in
// any order, and count once if they're repeated. The whole report is checked, but only those hauls
// have to fit. The caller owns the messages.
export fn pack_only(
  tables: Tables,
  report: Report,
  max_size: Int,
  positions: [Int],
) -> List<List<u8>> fails Refusal {
  claim if not is_allowed_report(tables, report) {
    fails problem and breaks_rule(tables, report, problem)
  }

  // Otherwise it only refuses a position that was asked for, and that's absent or doesn't fit.
  claim if is_allowed_report(tables, report) and fails problem {
    cannot_send(tables, checked_report(tables, report), max_size, positions, problem)
  }

  claim if succeeds {
    (every position in positions { 0 <= position < report.hauls.size })
      and carries(
        tables,
        result,
        checked_report(tables, report),
        max_size,
        positions,
        report.hauls.size,
      )
  }

  // Unlike `pack`, it sends nothing for a day with no hauls.
  claim if succeeds and report.hauls.is_empty() { result.is_empty() }

  claim never panics
  claim terminates

  sorted = checked_report(tables, report)
  is_asked = mark_positions(positions, sorted.hauls.size)

  // `stop` is the end of the latest run of neighbours that were asked for.
  var messages = List<List<u8>>(), first: Size = 0, stop: Size = 0
  while first < is_asked.size {
    decreases is_asked.size - first

    // What's left of that run was all asked for, and the haul after it wasn't.
    invariant first <= is_asked.size
      and stop <= is_asked.size
      and (every position in first..stop { is_asked[position] })
      and if first < stop { not positions.has(stop) }

    // The messages so far have just the hauls before `first` that were asked for.
    invariant carries(tables, messages, sorted, max_size, positions, first)

    if not is_asked[first] {
      first += 1
      continue
    }

    if stop <= first { stop = end_of_run(is_asked, first) }
    (message, end) = fill_message(tables, sorted, first, stop, max_size)

    // These are what `carries` needs of the new message. Its proof is slow without them.
    prove first_haul_in(tables, message) == first and end_in(tables, message) == end
    prove is_full_of(tables, message, sorted, max_size, positions)
    messages.push(message)
    first = end
  }

  messages
}

// Returns whether each of a report's hauls is among the positions.
fn mark_positions(positions: [Int], haul_count: Size) -> List<Bool> fails Refusal {
  claim succeeds == every position in positions { 0 <= position < haul_count }
  claim if fails problem {
    problem is :no_such_haul(position)
      and positions.has(position)
      and not (0 <= position < haul_count)
  }

  claim if succeeds {
    result.size == haul_count and every i in 0..haul_count { result[i] == positions.has(i) }
  }

  var is_asked = List.filled(haul_count, false)
  for position in positions {
    if not (0 <= position < haul_count) { fail :no_such_haul(position) }
    is_asked[position] = true
  }

  is_asked
}

// Returns the first position from `first` on that wasn't asked for.
fn end_of_run(is_asked: [Bool], first: Size) -> Size {
  var end = first
  while end < is_asked.size and is_asked[end] {
    decreases is_asked.size - end

    end += 1
  }

  end
}

// Returns a message with as many as fit of the hauls from `first` up to `stop`, and the position
// after its last.
fn fill_message(
  tables: Tables,
  report: Report,
  first: Size,
  stop: Size,
  max_size: Int,
) -> (List<u8>, Size) fails Refusal {
  proved require is_checked_report(tables, report) and stop <= report.hauls.size
  proved require first < stop or (first == 0 and report.hauls.size == 0)

  claim if fails problem { lacks_room(tables, report, max_size, problem) }
  claim if fails :haul_too_long(haul) { haul.position == first }
  claim if succeeds {
    result.0.size <= max_size
      and first_haul_in(tables, result.0) == first
      and end_in(tables, result.0) == result.1
      and is_excerpt(tables, result.0, report, first, result.1)
      and result.1 <= stop
      and (result.1 == stop or is_full(tables, report, first, result.1, max_size))
  }

  header = report.header(first)
  var body = Number.new(), message = seal(tables, header, body), end = first
  while end < stop {
    decreases stop - end
    invariant holds_hauls(tables, body.value(), report.hauls[first..end])
    invariant if end > first { message.size <= max_size }

    // The message so far can be sent as it is, unless it's still waiting for its first haul.
    invariant if end > first or report.hauls.size == 0 {
      is_excerpt(tables, message, report, first, end)
    }

    push_haul(tables, edit body, report.hauls[end])
    longer = seal(tables, header, body)
    proof follows_format(tables, longer, header, report.hauls[first..end + 1])
    if longer.size > max_size {
      if end == first {
        fail :haul_too_long(LongHaul { position: first, size: longer.size })
      }

      break
    }

    message = longer
    end += 1
  }

  proof follows_format(tables, message, header, report.hauls[first..end])
  proof ends_after_hauls(tables, message, header, report.hauls[first..end])
  if message.size > max_size { fail :header_too_long(message.size) }
  (message, end)
}
