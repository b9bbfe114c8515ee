test "the longest list, worked by hand" {
  // 5^2 < 2^5 < 5^3, and 40^7 < 2^40 < 40^8. With 16 species, a list of 4 ties with the mask.
  expect [1, 2, 3, 5, 16, 40, 256].map(count => Presence.new(count).longest_list)
    == [1, 2, 1, 2, 4, 7, 32]
}

fn pushed(species_count: Size, positions: [Int]) -> Number {
  var number = Number.new()
  Presence.new(species_count).push(edit number, positions)
  number
}

test "two species of five are a list, and three are a mask" {
  expect pushed(5, [0, 4]).bytes() == [2 + 4 * (0 + 5 * (4 + 5 * 1))]
  expect pushed(5, [0, 1, 4]).bytes() == [3 + 4 * 0b1_10011]
}

test "every set of up to eight species comes back" {
  for count in 1..=8 {
    for set in 0..1 << count {
      positions = List.filled_by(count, i => i).filter(i => (set >> i) & 1 == 1)
      var number = pushed(count, positions)
      expect Presence.new(count).pop(edit number) == positions
      expect number.is_empty()
    }
  }
}

test "in a table of 400 species, a few take a few bytes, and all of them take a bit each" {
  expect pushed(400, [0, 17, 399]).bytes().size == 5
  expect pushed(400, List.filled_by(400, i => i)).bytes().size == 51
}

test "a mask is only read if a list would be longer" {
  for set in 0..32 {
    var number = Number.new()
    number.push_all([3, set], [4, 32])
    positions = [0, 1, 2, 3, 4].filter(i => (set >> i) & 1 == 1)
    expect Presence.new(5).pop(edit number) == if positions.size > 2 { positions } else { none }
  }
}
