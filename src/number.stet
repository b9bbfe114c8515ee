// A mixed-radix number, used as a stack of digits. A digit that has n possible values makes the
// number n times as large, so no field is rounded up to whole bits.

must only panic explicitly

import big { Nat }

// How many values a digit can have.
pub type Radix = Int where it >= 1

pub type Number { nat: Nat }

pub spec fn Number.value(self) -> Int {
  claim result >= 0

  @nat.value()
}

// The lowest digits of n, lowest first.
pub spec fn digits_of(n: Int, radices: [Radix]) -> [Int] {
  claim result.size == radices.size
  claim if n >= 0 {
    every i in 0..radices.size { 0 <= result[i] < radices[i] }
  }

  if radices.size == 0 { [] } else { [n % radices[0]] + digits_of(n / radices[0], radices[1..]) }
}

// What's left of n without those digits.
pub spec fn above(n: Int, radices: [Radix]) -> Int {
  claim if n >= 0 { 0 <= result <= n }

  if radices.size == 0 { n } else { above(n / radices[0], radices[1..]) }
}

pub spec data Digit { value: Int, radix: Int }

pub spec fn are_in_range(digits: [Digit]) -> Bool {
  every digit in digits { 0 <= digit.value < digit.radix }
}

// The number that has these digits, lowest first, and `top` above them.
pub spec fn stacked(digits: [Digit], top: Int) -> Int {
  if digits.size == 0 {
    top
  } else {
    digits[0].value + digits[0].radix * stacked(digits[1..], top)
  }
}

// A number in as few bytes as it takes, highest first.
pub spec fn bytes_of(n: Int) -> [u8] {
  if n <= 0 { [] } else { bytes_of(n / 256) + [u8(n % 256)] }
}

// Returns a stack with no digits. That's 1 and not 0, so that pushing a zero leaves a trace, and a
// reader can tell where the digits end.
pub fn Number.new() -> Number {
  claim result.value() == 1

  Number { nat: Nat.from_u64(1) }
}

pub fn Number.from_bytes(bytes: [u8]) -> Number {
  claim result.value() == big_endian(bytes)

  Number { nat: Nat.from_bytes(bytes) }
}

// Returns the number in as few bytes as it takes, highest first.
pub fn Number.bytes(self) -> List<u8> {
  claim big_endian(result) == @value() and result.first() != 0

  @nat.bytes()
}

// Returns true if every digit has been popped, and no more than that.
pub fn Number.is_empty(self) -> Bool {
  claim result == (@value() == 1)

  @nat.to_u64() == 1
}

// Returns true if more has been popped than was ever pushed.
pub fn Number.is_overdrawn(self) -> Bool {
  claim result == (@value() == 0)

  @nat.is_zero()
}

pub fn Number.push(edit self, digit: Int, radix: Radix) {
  proved require 0 <= digit < radix

  claim @value() == (old self).value() * radix + digit
  claim @value() % radix == digit and @value() / radix == (old self).value()

  // Unlike `Nat.mul`, this doesn't recurse, so the stack that a call needs is known.
  @nat = @nat.to_integer().mul_int(radix).add_int(digit).magnitude
}

pub fn Number.pop(edit self, radix: Radix) -> Int {
  claim 0 <= result < radix
  claim result == (old self).value() % radix and @value() == (old self).value() / radix

  division = @nat.long_div_rem(Nat.from_u64(u64(radix))) else panic("a radix is never 0")
  digit = division.remainder.to_u64() else panic("a remainder is less than its radix")
  @nat = take division.quotient
  Int(digit)
}

// Pushes the last digit first, so that `pop_all` returns them in this order.
pub fn Number.push_all(edit self, digits: [Int], radices: [Radix]) {
  proved require digits.size == radices.size
  proved require every i in 0..digits.size { 0 <= digits[i] < radices[i] }

  claim digits_of(@value(), radices) == digits
  claim above(@value(), radices) == (old self).value()

  for i in reverse 0..digits.size {
    invariant digits_of(@value(), radices[i..]) == digits[i..]

    @push(digits[i], radices[i])
  }
}

pub fn Number.pop_all(edit self, radices: [Radix]) -> List<Int> {
  claim result == digits_of((old self).value(), radices)
  claim @value() == above((old self).value(), radices)

  var digits = List<Int>()
  for i, radix in radices {
    invariant digits + digits_of(@value(), radices[i..]) == digits_of((old self).value(), radices)
    invariant above(@value(), radices[i..]) == above((old self).value(), radices)

    digits.push(@pop(radix))
  }

  digits
}

// The rest of this file is only for the proofs.

pub proof fn stacks_in_turn(low: [Digit], high: [Digit], top: Int) {
  claim stacked(low + high, top) == stacked(low, stacked(high, top))

  if low.size > 0 { stacks_in_turn(low[1..], high, top) }
}

// Putting a number's lowest digits back gives the number.
pub proof fn restacks(n: Int, radices: [Radix], digits: [Digit]) {
  require n >= 0, digits.size == radices.size
  require every i in 0..digits.size {
    digits[i].value == digits_of(n, radices)[i] and digits[i].radix == radices[i]
  }

  claim stacked(digits, above(n, radices)) == n

  if digits.size > 0 { restacks(n / radices[0], radices[1..], digits[1..]) }
}

pub proof fn has_one_spelling(bytes: [u8]) {
  require bytes.first() != 0

  claim bytes_of(big_endian(bytes)) == bytes

  if bytes.size > 0 { has_one_spelling(bytes[..bytes.size - 1]) }
}

// Of two numbers with the same radices, the one with more on top is the larger.
pub proof fn top_decides(a: [Digit], low: Int, b: [Digit], high: Int) {
  require are_in_range(a), are_in_range(b), low < high
  require a.size == b.size, every i in 0..a.size { a[i].radix == b[i].radix }

  claim stacked(a, low) < stacked(b, high)

  if a.size > 0 { top_decides(a[1..], low, b[1..], high) }
}

pub proof fn stacking_grows(digits: [Digit], top: Int) {
  require are_in_range(digits), top >= 1

  claim stacked(digits, top) >= top
  claim if digits.any(digit => digit.radix > 1) { stacked(digits, top) > top }

  if digits.size > 0 { stacking_grows(digits[1..], top) }
}

pub proof fn smaller_is_no_longer(low: Int, high: Int) {
  require low <= high

  claim bytes_of(low).size <= bytes_of(high).size

  if low > 0 { smaller_is_no_longer(low / 256, high / 256) }
}
