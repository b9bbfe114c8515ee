// Runs of neighbouring positions, which say what's missing from a day.

must only panic explicitly

import ./order { is_ascending }

// The positions from `first` to `last`, including both.
pub data Run { first: Int, last: Int }

pub spec fn is_in_runs(runs: [Run], position: Int) -> Bool {
  any run in runs { run.first <= position <= run.last }
}

// Whether the runs are below `count` and in order, and no two of them touch.
pub spec fn are_apart(runs: [Run], count: Int) -> Bool {
  (every run in runs { 0 <= run.first <= run.last < count }) and every j in 0..runs.size {
    every i in 0..j { runs[i].last + 1 < runs[j].first }
  }
}

// Whether the runs have just what the positions leave out below `count`, and are as long as can be.
pub spec fn are_gaps(runs: [Run], positions: [Int], count: Int) -> Bool {
  are_apart(runs, count)
    and every position in 0..count { is_in_runs(runs, position) != positions.has(position) }
}

// Returns the runs below `count` that some ascending positions leave out.
pub fn gaps_in(positions: [Int], count: Int) -> List<Run> {
  proved require is_ascending(positions) and every position in positions { 0 <= position < count }

  claim are_gaps(result, positions, count)

  var gaps = List<Run>(), next = 0
  for i, position in positions {
    invariant next == if i == 0 { 0 } else { positions[i - 1] + 1 }
    invariant are_apart(gaps, next - 1)
    invariant every earlier in 0..next { is_in_runs(gaps, earlier) != positions.has(earlier) }

    if next < position { gaps.push(Run { first: next, last: position - 1 }) }
    next = position + 1
  }

  if next < count { gaps.push(Run { first: next, last: count - 1 }) }
  gaps
}

// The rest of this file is only for the proofs.

pub proof fn runs_are_unique(a: [Run], b: [Run], count: Int) {
  require are_apart(a, count), are_apart(b, count)
  require every position in 0..count { is_in_runs(a, position) == is_in_runs(b, position) }

  claim a == b

  prove every run in a { b.has(run) } by { run_is_shared(a, b, count, run) }

  // The same goes the other way, and both lists are sorted.
  prove every run in b { a.has(run) } by { run_is_shared(b, a, count, run) }
}

proof fn run_is_shared(a: [Run], b: [Run], count: Int, run: Run) {
  require are_apart(a, count), are_apart(b, count), a.has(run)
  require every position in 0..count { is_in_runs(a, position) == is_in_runs(b, position) }

  claim b.has(run)

  prove is_in_runs(a, run.first) and is_in_runs(b, run.first)

  other = b.first_where(each => each.first <= run.first <= each.last) else return
  prove not is_in_runs(a, run.first - 1) and not is_in_runs(a, run.last + 1)
  prove not is_in_runs(b, other.first - 1) and not is_in_runs(b, other.last + 1)
}
