test "a time of day, worked by hand" {
  var number = Number.new()
  number.push_all([7, 30, 13], [60, 60, 24])

  // 13:30:07 is second 48,607 of the day, and the empty stack's 1 is worth a whole day.
  expect number.bytes() == u32(86_400 + 48_607).be_bytes()[1..]
  expect number.pop(60) == 7
  expect number.pop_all([60, 24]) == [30, 13]
  expect number.is_empty()
}

test "zeros aren't lost, and popping too much doesn't leave an empty stack" {
  var number = Number.new()
  number.push(0, 10)
  expect not number.is_empty()
  expect number.pop(10) == 0 and number.is_empty()
  _ = number.pop(10)
  expect not number.is_empty() and number.is_overdrawn()
}

test "a digit with one possible value is free" {
  var number = Number.new()
  number.push(0, 1)
  expect number.bytes() == [1]
}

test "digits come back from the bytes" (pairs: List<(Size, Radix)>) {
  digits = pairs.map(((n, radix)) => n % radix)
  radices = pairs.map(((_, radix)) => radix)
  var sent = Number.new()
  sent.push_all(digits, radices)

  var received = Number.from_bytes(sent.bytes())
  expect received.pop_all(radices) == digits
  expect received.is_empty()
}
