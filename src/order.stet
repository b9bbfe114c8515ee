// Lists of codes or positions that are in order, with no repeats.

must only panic explicitly

pub spec fn is_ascending(numbers: [Int]) -> Bool {
  every j in 0..numbers.size {
    every i in 0..j { numbers[i] < numbers[j] }
  }
}

pub spec fn has_no_repeats(numbers: [Int]) -> Bool {
  every j in 0..numbers.size {
    every i in 0..j { numbers[i] != numbers[j] }
  }
}

// Returns the first code that isn't above the one before it. In a sorted list, that's a repeat.
pub fn first_repeat(codes: [Int]) -> Int? {
  claim (result is none) == is_ascending(codes)
  claim if codes.is_sorted() and result is some(code) { codes.count_of(code) >= 2 }

  for i in 1..codes.size {
    if codes[i] <= codes[i - 1] { return codes[i] }
  }

  none
}

// The rest of this file is only for the proofs.

pub proof fn fills_range(positions: [Int], count: Int) {
  require count >= 0, is_ascending(positions)
  require every position in positions { 0 <= position < count }
  require every position in 0..count { positions.has(position) }

  claim positions == range_list(0, count)

  prove every position in positions { range_list(0, count)[position] == position }

  same_members_sorted(positions, range_list(0, count), (a, b) => a < b)
}
