// Packs a fishing boat's daily report into satellite messages, and reads them back.
//
// Both ends make a `Tables` from the same definition. The boat calls `pack`, and sends each
// message, and `pack_only` to send some hauls again. The office calls `unpack` to read one message,
// and `gather` to put each boat's day together from a pile of them.

must only panic explicitly

import ./src/format { message_for }
import ./src/haul_digits { push_haul }
import ./src/hauls { Haul, HaulProblem, checked, has_problem, is_allowed, is_checked, is_same_haul }
import ./src/message {
  Header, end_in, ends_after_hauls, first_haul_in, follows_format, holds_hauls, max_revision, says,
  seal,
}
import ./src/number { Number }
import ./src/pile  // It exports `gather`.
import ./src/tables { Tables }

// One boat's hauls on one day. A haul's catches may be in any order. The first report is revision
// 0, and a correction is the whole day again under a higher one, up to 99.
pub data Report { vessel: Int, day: Int, hauls: List<Haul>, revision: Int = 0 }

// A position in a report counts from 0.
pub data BadHaul { position: Size, problem: HaulProblem }

// `size` is how many bytes a message with only this haul would take.
pub data LongHaul { position: Size, size: Size }

pub type Refusal =
  | vessel_out_of_range
  | day_out_of_range
  | too_many_hauls
  | bad_haul(BadHaul)
  | haul_too_long(LongHaul)
  // The report has no hauls, and its one message would take this many bytes.
  | header_too_long(Size)
  | revision_out_of_range
  // This position was asked for, and the report has no haul there.
  | no_such_haul(Int)

Refusal is Shown {
  fn text(self) -> Text {
    match self {
      :vessel_out_of_range => "the vessel is outside the tables' range"
      :day_out_of_range => "the day is outside the tables' range"
      :too_many_hauls => "the report has more hauls than the tables allow"
      :bad_haul(haul) => "haul {haul.position + 1}: {haul.problem}"
      :haul_too_long(haul) => "haul {haul.position + 1} needs a message of {haul.size} bytes"
      :header_too_long(size) => "a report with no hauls needs a message of {size} bytes"
      :revision_out_of_range => "the revision isn't from 0 to {max_revision}"
      :no_such_haul(position) => "the report has no haul {i128(position) + 1}"
    }
  }
}

// Says what to correct, counting hauls from 1. The caller owns the text.
export fn Refusal.describe(self) -> Text { "{self}" }

// Checks a report, and packs it into messages of at most `max_size` bytes each. A report with no
// hauls takes one message. If anything in it is refused, so is the whole report. The caller owns
// the messages.
export fn pack(tables: Tables, report: Report, max_size: Int) -> List<List<u8>> fails Refusal {
  // What the tables don't allow is refused, and the only other reason is a real lack of room.
  claim if not is_allowed_report(tables, report) {
    fails problem and breaks_rule(tables, report, problem)
  }

  claim if is_allowed_report(tables, report) and fails problem {
    lacks_room(tables, checked_report(tables, report), max_size, problem)
  }

  claim if succeeds {
    1 <= result.size <= max(report.hauls.size, 1)
      and every message in result { message.size <= max_size }
  }

  claim if succeeds {
    carries(tables, result, checked_report(tables, report), report.hauls.size)
  }

  // A message only ends where the next haul wouldn't fit.
  claim if succeeds {
    are_full(tables, result, checked_report(tables, report), report.hauls.size, max_size)
  }

  claim never panics
  claim terminates

  sorted = checked_report(tables, report)
  var messages = List<List<u8>>(), first: Size = 0
  loop {
    decreases sorted.hauls.size - first
    invariant messages.size <= first
    invariant carries(tables, messages, sorted, first)
    invariant are_full(tables, messages, sorted, first, max_size)

    (message, end) = fill_message(tables, sorted, first, sorted.hauls.size, max_size)
    messages.push(message)
    if end == sorted.hauls.size { return messages }
    first = end
  }
}

// Packs just the hauls at these positions, to send them again. Positions count from 0, may come in
// any order, and count once if they're repeated. The whole report is checked, but only those hauls
// have to fit. The caller owns the messages.
export fn pack_only(
  tables: Tables,
  report: Report,
  max_size: Int,
  positions: [Int],
) -> List<List<u8>> fails Refusal {
  claim if not is_allowed_report(tables, report) {
    fails problem and breaks_rule(tables, report, problem)
  }

  // Otherwise it only refuses a position that was asked for, and that's absent or doesn't fit.
  claim if is_allowed_report(tables, report) and fails problem {
    cannot_send(tables, checked_report(tables, report), max_size, positions, problem)
  }

  claim if succeeds {
    (every position in positions { 0 <= position < report.hauls.size })
      and carries_only(
        tables,
        result,
        checked_report(tables, report),
        max_size,
        positions,
        report.hauls.size,
      )
  }

  claim never panics
  claim terminates

  sorted = checked_report(tables, report)
  is_asked = mark_positions(positions, sorted.hauls.size)

  // `stop` is the end of the latest run of neighbours that were asked for.
  var messages = List<List<u8>>(), first: Size = 0, stop: Size = 0
  while first < is_asked.size {
    decreases is_asked.size - first

    // What's left of that run was all asked for, and the haul after it wasn't.
    invariant first <= is_asked.size
      and stop <= is_asked.size
      and (every position in first..stop { is_asked[position] })
      and if first < stop { not positions.has(stop) }

    // The messages so far have just the hauls before `first` that were asked for.
    invariant carries_only(tables, messages, sorted, max_size, positions, first)

    if not is_asked[first] {
      first += 1
      continue
    }

    if stop <= first { stop = end_of_run(is_asked, first) }
    (message, end) = fill_message(tables, sorted, first, stop, max_size)
    proof ends_after_hauls(tables, message, sorted.header(first), sorted.hauls[first..end])

    // These are what `carries_only` needs of the new message. Its proof is slow without them.
    prove first_haul_in(tables, message) == first and end_in(tables, message) == end
    prove is_full_of(tables, message, sorted, max_size, positions)
    messages.push(message)
    first = end
  }

  messages
}

// Returns whether each of a report's hauls is among the positions.
fn mark_positions(positions: [Int], haul_count: Size) -> List<Bool> fails Refusal {
  claim succeeds == every position in positions { 0 <= position < haul_count }
  claim if fails problem {
    problem is :no_such_haul(position)
      and positions.has(position)
      and not (0 <= position < haul_count)
  }

  claim if succeeds {
    result.size == haul_count and every i in 0..haul_count { result[i] == positions.has(i) }
  }

  var is_asked = List.filled(haul_count, false)
  for position in positions {
    if not (0 <= position < haul_count) { fail :no_such_haul(position) }
    is_asked[position] = true
  }

  is_asked
}

// Returns the first position from `first` on that wasn't asked for.
fn end_of_run(is_asked: [Bool], first: Size) -> Size {
  var end = first
  while end < is_asked.size and is_asked[end] {
    decreases is_asked.size - end

    end += 1
  }

  end
}

// Returns the report with each haul's catches sorted by species, if the tables allow it.
pub fn checked_report(tables: Tables, report: Report) -> Report fails Refusal {
  claim succeeds == is_allowed_report(tables, report)
  claim if fails problem { breaks_rule(tables, report, problem) }
  claim if succeeds {
    is_checked_report(tables, result) and is_same_report(result, report)
  }

  if not tables.vessels.has(report.vessel) { fail :vessel_out_of_range }
  if not tables.days.has(report.day) { fail :day_out_of_range }
  if not (0 <= report.revision <= max_revision) { fail :revision_out_of_range }
  if report.hauls.size > tables.max_hauls { fail :too_many_hauls }

  var hauls = List<Haul>()
  for position, haul in report.hauls {
    hauls.push(checked(tables, haul) catch problem {
      fail :bad_haul(BadHaul { position, problem })
    })
  }

  Report { vessel: report.vessel, day: report.day, hauls, revision: report.revision }
}

// Returns a message with as many as fit of the hauls from `first` up to `stop`, and the position
// after its last.
fn fill_message(
  tables: Tables,
  report: Report,
  first: Size,
  stop: Size,
  max_size: Int,
) -> (List<u8>, Size) fails Refusal {
  proved require is_checked_report(tables, report) and stop <= report.hauls.size
  proved require first < stop or (first == 0 and report.hauls.size == 0)

  claim if fails problem { lacks_room(tables, report, max_size, problem) }
  claim if fails :haul_too_long(haul) { haul.position == first }
  claim if succeeds {
    result.0.size <= max_size
      and first_haul_in(tables, result.0) == first
      and is_excerpt(tables, result.0, report, first, result.1)
      and result.1 <= stop
      and (result.1 == stop or is_full(tables, report, first, result.1, max_size))
  }

  header = report.header(first)
  var body = Number.new(), message = seal(tables, header, body), end = first
  while end < stop {
    decreases stop - end
    invariant holds_hauls(tables, body.value(), report.hauls[first..end])
    invariant if end > first { message.size <= max_size }

    // The message so far can be sent as it is, unless it's still waiting for its first haul.
    invariant if end > first or report.hauls.size == 0 {
      is_excerpt(tables, message, report, first, end)
    }

    push_haul(tables, edit body, report.hauls[end])
    longer = seal(tables, header, body)
    proof follows_format(tables, longer, header, report.hauls[first..end + 1])
    if longer.size > max_size {
      if end == first {
        fail :haul_too_long(LongHaul { position: first, size: longer.size })
      }

      break
    }

    message = longer
    end += 1
  }

  proof follows_format(tables, message, header, report.hauls[first..end])
  if message.size > max_size { fail :header_too_long(message.size) }
  (message, end)
}

// The header of the message that begins at this haul.
pub fn Report.header(self, first_haul: Int) -> Header {
  Header { vessel: @vessel, day: @day, haul_count: @hauls.size, first_haul, revision: @revision }
}

pub spec fn is_allowed_report(tables: Tables, report: Report) -> Bool {
  tables.vessels.min <= report.vessel <= tables.vessels.max
    and tables.days.min <= report.day <= tables.days.max
    and 0 <= report.revision <= 99
    and report.hauls.size <= tables.max_hauls
    and every haul in report.hauls { is_allowed(tables, haul) }
}

// Whether a refusal names something in the report that the tables really don't allow.
pub spec fn breaks_rule(tables: Tables, report: Report, refusal: Refusal) -> Bool {
  match refusal {
    :vessel_out_of_range => not (tables.vessels.min <= report.vessel <= tables.vessels.max)
    :day_out_of_range => not (tables.days.min <= report.day <= tables.days.max)
    :revision_out_of_range => not (0 <= report.revision <= 99)
    :too_many_hauls => report.hauls.size > tables.max_hauls
    :bad_haul(BadHaul { position, problem }) =>
      position < report.hauls.size and has_problem(tables, report.hauls[position], problem)
    :haul_too_long(_) | :header_too_long(_) | :no_such_haul(_) => false
  }
}

pub spec fn is_checked_report(tables: Tables, report: Report) -> Bool {
  is_allowed_report(tables, report) and every haul in report.hauls { is_checked(tables, haul) }
}

// Whether two reports differ in nothing but the order of each haul's catches.
pub spec fn is_same_report(a: Report, b: Report) -> Bool {
  a.vessel == b.vessel
    and a.day == b.day
    and a.revision == b.revision
    and a.hauls.size == b.hauls.size
    and every i in 0..a.hauls.size { is_same_haul(a.hauls[i], b.hauls[i]) }
}

// Whether a message has just the report's hauls from `first` up to `end`.
pub spec fn is_excerpt(
  tables: Tables,
  message: [u8],
  report: Report,
  first: Int,
  end: Int,
) -> Bool {
  0 <= first <= end <= report.hauls.size
    and says(tables, message, report.header(first), report.hauls[first..end])
}

// Where message i's hauls begin, or `end` after the last message.
pub spec fn boundary(tables: Tables, messages: [List<u8>], i: Int, end: Int) -> Int {
  if 0 <= i < messages.size { first_haul_in(tables, messages[i]) } else { end }
}

// Whether the messages have the report's hauls up to `end`, each going on where the last stopped.
pub spec fn carries(tables: Tables, messages: [List<u8>], report: Report, end: Int) -> Bool {
  boundary(tables, messages, 0, end) == 0 and every i, message in messages {
    is_excerpt(
      tables,
      message,
      report,
      boundary(tables, messages, i, end),
      boundary(tables, messages, i + 1, end),
    )
  }
}

// How many bytes a message with the report's hauls from `first` up to `end` takes.
pub spec fn size_of(tables: Tables, report: Report, first: Int, end: Int) -> Int {
  if not (0 <= first <= end <= report.hauls.size) { return 0 }
  message_for(tables, report.header(first), report.hauls[first..end]).size
}

// Whether a refusal gives the true size of a message that's too long, and can't be split.
pub spec fn lacks_room(tables: Tables, report: Report, max_size: Int, problem: Refusal) -> Bool {
  match problem {
    :haul_too_long(LongHaul { position, size }) => position < report.hauls.size
      and size == size_of(tables, report, position, position + 1)
      and size > max_size
    :header_too_long(size) =>
      report.hauls.size == 0 and size == size_of(tables, report, 0, 0) and size > max_size
    else => false
  }
}

// Whether a message that stops before haul `end` has no room for it, or that's the report's end.
spec fn is_full(tables: Tables, report: Report, first: Int, end: Int, max_size: Int) -> Bool {
  end == report.hauls.size or size_of(tables, report, first, end + 1) > max_size
}

// Whether each of the messages that carry the hauls up to `end` is full.
pub spec fn are_full(
  tables: Tables,
  messages: [List<u8>],
  report: Report,
  end: Int,
  max_size: Int,
) -> Bool {
  every i in 0..messages.size {
    first = boundary(tables, messages, i, end)
    is_full(tables, report, first, boundary(tables, messages, i + 1, end), max_size)
  }
}

// Whether a refusal names a position that was asked for, and says truly why it can't be sent.
pub spec fn cannot_send(
  tables: Tables,
  report: Report,
  max_size: Int,
  positions: [Int],
  problem: Refusal,
) -> Bool {
  match problem {
    :no_such_haul(position) => positions.has(position) and not (0 <= position < report.hauls.size)
    :haul_too_long(haul) =>
      positions.has(haul.position) and lacks_room(tables, report, max_size, problem)
    else => false
  }
}

// Whether a message fits, has only hauls that were asked for, and has no room for the next of those
// if it's a neighbour.
pub spec fn is_full_of(
  tables: Tables,
  message: [u8],
  report: Report,
  max_size: Int,
  positions: [Int],
) -> Bool {
  first = first_haul_in(tables, message)
  end = end_in(tables, message)
  message.size <= max_size
    and first < end
    and is_excerpt(tables, message, report, first, end)
    and (every position in first..end { positions.has(position) })
    and (not positions.has(end) or is_full(tables, report, first, end, max_size))
}

// Whether the messages have just the hauls below `end` that were asked for, each once and in order.
pub spec fn carries_only(
  tables: Tables,
  messages: [List<u8>],
  report: Report,
  max_size: Int,
  positions: [Int],
  end: Int,
) -> Bool {
  (every message in messages {
    is_full_of(tables, message, report, max_size, positions) and end_in(tables, message) <= end
  })
    and (every j in 0..messages.size {
      every i in 0..j {
        end_in(tables, messages[i]) <= first_haul_in(tables, messages[j])
      }
    })
    and every position in positions {
      position >= end or any message in messages {
        first_haul_in(tables, message) <= position < end_in(tables, message)
      }
    }
}
