// Why filling each message in turn is the best way to split a report: leaving hauls out of a
// message never makes it longer, even though its header changes.

part of proved

import /src/carrying { carries }
import /src/format { digits_of_haul, digits_of_hauls, digits_of_header, position_of }
import /src/hauls { is_checked }
import /src/number {
  are_in_range, smaller_is_no_longer, stacked, stacking_grows, stacks_in_turn, top_decides,
}
import /src/presence { ascending_fit }
import /src/report { is_checked_report }

// Messages that carry a whole report each go on where the last one stopped.
proof fn follows_on(tables: Tables, report: Report, messages: [List<u8>], max_size: Int, i: Int) {
  require carries(tables, messages, report, max_size, all_positions(report), report.hauls.size)
  require 0 <= i <= messages.size

  spec sent = hauls_before(tables, messages, i)
  claim sent
    == if i < messages.size { first_haul_in(tables, messages[i]) } else { report.hauls.size }

  prove if sent < report.hauls.size { all_positions(report).has(sent) }
}

// Where the hauls of the first `count` messages end.
spec fn hauls_before(tables: Tables, messages: [List<u8>], count: Int) -> Int {
  if 0 < count <= messages.size { end_in(tables, messages[count - 1]) } else { 0 }
}

// Which of a plan's runs has this position.
spec fn run_with(runs: [Run], position: Int) -> Int {
  runs.find_where(run => run.first <= position <= run.last) else -1
}

// If there's any plan, each haul that's asked for fits in a message of its own.
proof fn fits_alone(
  tables: Tables,
  report: Report,
  runs: [Run],
  max_size: Int,
  positions: [Int],
  position: Int,
) {
  require is_checked_report(tables, report), is_plan(tables, report, runs, max_size, positions)
  require positions.has(position)

  claim size_of(tables, report, position, position + 1) <= max_size

  run = runs[run_with(runs, position)]
  part_is_no_longer(tables, report, run.first, position, position + 1, run.last + 1)
}

// No two full messages begin in the same run of a plan, or the first would have had room for more.
proof fn one_run_each(
  tables: Tables,
  report: Report,
  messages: [List<u8>],
  runs: [Run],
  max_size: Int,
  positions: [Int],
) {
  require is_checked_report(tables, report), is_plan(tables, report, runs, max_size, positions)
  require carries(tables, messages, report, max_size, positions, report.hauls.size)
  require report.hauls.size > 0

  claim messages.size <= runs.size

  owners = messages.map(message => run_with(runs, first_haul_in(tables, message)))
  prove every i in 0..messages.size {
    positions.has(first_haul_in(tables, messages[i])) and 0 <= owners[i] < runs.size
  }

  prove every j in 0..messages.size {
    every i in 0..j { owners[i] != owners[j] }
  } by {
    run = runs[owners[i]]
    first = first_haul_in(tables, messages[i])
    end = end_in(tables, messages[i])
    if end <= run.last {
      part_is_no_longer(tables, report, run.first, first, end + 1, run.last + 1)
    }
  }

  pigeonhole_in_range(owners, owner => owner, 0, runs.size)
}

// The hauls from `first` up to `end` take no more room than those from `start` up to `stop`.
proof fn part_is_no_longer(
  tables: Tables,
  report: Report,
  start: Int,
  first: Int,
  end: Int,
  stop: Int,
) {
  require is_checked_report(tables, report)
  require 0 <= start <= first < end <= stop <= report.hauls.size

  claim size_of(tables, report, first, end) <= size_of(tables, report, start, stop)

  if start == first and end == stop { return }
  part_header = digits_of_header(tables, report.header(first))
  whole_header = digits_of_header(tables, report.header(start))
  part = digits_of_hauls(tables, report.hauls[first..end])
  whole = digits_of_hauls(tables, report.hauls[start..stop])

  part_is_smaller(tables, report.hauls[start..stop], first - start, end - start)
  top_decides(part_header, stacked(part, 1), whole_header, stacked(whole, 1))

  // Each message's number is its header's digits under its hauls'.
  stacks_in_turn(part_header, part, 1)
  stacks_in_turn(whole_header, whole, 1)
  smaller_is_no_longer(stacked(part_header + part, 1), stacked(whole_header + whole, 1))
}

// The number that holds these hauls, and no header.
spec fn body_of(tables: Tables, hauls: [Haul]) -> Int { stacked(digits_of_hauls(tables, hauls), 1) }

proof fn part_is_smaller(tables: Tables, hauls: [Haul], first: Int, end: Int) {
  require 0 <= first <= end <= hauls.size
  require every haul in hauls { is_checked(tables, haul) }

  claim body_of(tables, hauls) >= 1
  claim if end - first < hauls.size { body_of(tables, hauls[first..end]) < body_of(tables, hauls) }

  last = hauls.last() else return
  earlier = hauls[..hauls.size - 1]
  digits = digits_of_haul(tables, last)
  haul_takes_room(tables, last)
  stacks_in_turn(digits, digits_of_hauls(tables, earlier), 1)
  part_is_smaller(tables, earlier, min(first, earlier.size), min(end, earlier.size))
  stacking_grows(digits, body_of(tables, earlier))

  // Both end with the last haul, so what's above it decides.
  if 0 < first < end and end == hauls.size {
    stacks_in_turn(digits, digits_of_hauls(tables, earlier[first..]), 1)
    top_decides(digits, body_of(tables, earlier[first..]), digits, body_of(tables, earlier))
  }
}

// Even in the smallest tables, the digit for a haul's form has more than one value.
proof fn haul_takes_room(tables: Tables, haul: Haul) {
  require is_checked(tables, haul)

  claim are_in_range(digits_of_haul(tables, haul))
  claim digits_of_haul(tables, haul)[2].radix > 1

  positions = haul.catches.map(item => position_of(tables, item))
  ascending_fit(positions, tables.species.size)
}
