// Says which species a haul has, by their positions in the table.
//
// With S species in the table, a list of k positions takes k digits of radix S, and a mask takes S
// digits of radix 2. So the list is used while S^k <= 2^S. One digit comes first, the form, which
// is the list's size, or one more than the longest list's to say that a mask follows.

must only panic explicitly

import big { Integer, power }
import ./format { digits_of_list, digits_of_mask, digits_of_species }
import ./number { Number, Radix, above, digits_of, restacks, stacked }
import ./order { is_ascending }

// How hauls name their species, for a table of one size.
pub type Presence { pub readonly species_count: Size, pub readonly longest_list: Size }
  claim 1 <= @species_count and @longest_list <= @species_count
  // A list is used exactly when it's no longer than the mask.
  claim every size in 0..=@species_count {
    (size <= @longest_list) == (power(@species_count, size) <= power(2, @species_count))
  }

pub fn Presence.new(species_count: Size) -> Presence {
  require species_count >= 1

  claim result.species_count == species_count

  mask_span = Integer.from_int(1).shl(species_count)
  var longest_list: Size = 0, next_span = Integer.from_int(species_count)
  while longest_list < species_count and next_span.compare(mask_span) <= 0 {
    decreases species_count - longest_list
    invariant next_span.value() == power(species_count, longest_list + 1)
    invariant power(species_count, longest_list) <= power(2, species_count)

    longest_list += 1
    next_span = next_span.mul_int(species_count)
  }

  prove every size in 0..=species_count {
    (size <= longest_list) == (power(species_count, size) <= power(2, species_count))
  } by {
    power_grows(species_count, size, longest_list)
  }

  Presence { species_count, longest_list }
}

fn Presence.mask_form(self) -> Int { @longest_list + 1 }

fn Presence.form_radix(self) -> Radix { @longest_list + 2 }

// The radices of the digits that follow a form.
spec fn Presence.radices(self, form: Int) -> [Radix] {
  if form == @mask_form() { repeated(@species_count, 2) } else { repeated(form, @species_count) }
}

// The positions that n's lowest digits name.
pub spec fn Presence.positions_in(self, n: Int) -> [Int] {
  claim if n >= 0 {
    every position in result { 0 <= position < @species_count }
  }

  form = n % @form_radix()
  digits = digits_of(n / @form_radix(), @radices(form))
  if form == @mask_form() { ones_in(digits) } else { digits }
}

// What's left of n without those digits.
pub spec fn Presence.after(self, n: Int) -> Int {
  claim if n >= 0 { 0 <= result <= n / 2 }

  above(n / @form_radix(), @radices(n % @form_radix()))
}

// Whether a list of this many positions is no longer than a mask.
pub spec fn is_list_no_longer(size: Int, species_count: Int) -> Bool {
  power(species_count, size) <= power(2, species_count)
}

// Whether n's lowest digits are the shorter form for the positions that they name.
pub spec fn Presence.has_shorter_form(self, n: Int) -> Bool {
  (n % @form_radix() != @mask_form()) == is_list_no_longer(@positions_in(n).size, @species_count)
}

pub fn Presence.push(self, edit number: Number, positions: [Int]) {
  proved require is_ascending(positions)
  proved require every position in positions { 0 <= position < @species_count }

  claim @positions_in(number.value()) == positions and @has_shorter_form(number.value())
  claim @after(number.value()) == (old number).value()

  proof ascending_fit(positions, @species_count)
  if positions.size <= @longest_list {
    number.push_all(positions, List.filled(positions.size, @species_count))
    number.push(positions.size, @form_radix())
  } else {
    mask = mask_of(positions, @species_count)
    proof same_members_sorted(ones_in(mask), positions, (a, b) => a < b)
    number.push_all(mask, List.filled(@species_count, 2))
    number.push(@mask_form(), @form_radix())
  }
}

// Returns none for a mask that should have been a list. If the number wasn't made by `push`, the
// positions may be out of order or repeated.
pub fn Presence.pop(self, edit number: Number) -> List<Int>? {
  claim (result is not none) == @has_shorter_form((old number).value())
  claim if result is some(positions) { positions == @positions_in((old number).value()) }
  claim number.value() == @after((old number).value())

  form = number.pop(@form_radix())
  if form != @mask_form() { return number.pop_all(List.filled(form, @species_count)) }

  positions = positions_in_mask(number.pop_all(List.filled(@species_count, 2)))
  proof ascending_fit(positions, @species_count)
  if positions.size <= @longest_list { return none }
  positions
}

fn mask_of(positions: [Int], species_count: Size) -> List<Int> {
  proved require every position in positions { 0 <= position < species_count }

  claim result.size == species_count
  claim every i in 0..species_count {
    result[i] == if positions.has(i) { 1 } else { 0 }
  }

  var mask = List.filled(species_count, 0)
  for position in positions { mask[position] = 1 }
  mask
}

fn positions_in_mask(mask: [Int]) -> List<Int> {
  claim result == ones_in(mask)

  var positions = List<Int>()
  for position, bit in mask {
    if bit == 1 { positions.push(position) }
  }

  positions
}

// The rest of this file is only for the proofs.

// The positions at which a mask has a 1.
spec fn ones_in(mask: [Int]) -> [Int] {
  claim is_ascending(result)
  claim every position in result { 0 <= position < mask.size and mask[position] == 1 }
  claim every i in 0..mask.size {
    if mask[i] == 1 { result.has(i) }
  }

  bit = mask.last() else return []
  earlier = ones_in(mask[..mask.size - 1])
  if bit == 1 { earlier + [mask.size - 1] } else { earlier }
}

spec fn repeated(count: Int, radix: Radix) -> [Radix] {
  claim result.size == max(count, 0) and every each_radix in result { each_radix == radix }

  if count <= 0 { [] } else { [radix] + repeated(count - 1, radix) }
}

proof fn power_grows(base: Int, low: Int, high: Int) {
  claim if base >= 1 and low <= high { power(base, low) <= power(base, high) }
}

// A haul can't have more species than the table does.
pub proof fn ascending_fit(positions: [Int], count: Int) {
  require count >= 0, is_ascending(positions)
  require every position in positions { 0 <= position < count }

  claim positions.size <= count

  if positions.last() is some(last) { ascending_fit(positions[..positions.size - 1], last) }
}

// Digits that name some positions in the shorter form are the format's digits for them.
pub proof fn species_follow_format(presence: Presence, n: Int) {
  require n >= 0, presence.has_shorter_form(n)

  claim stacked(digits_of_species(presence, presence.positions_in(n)), presence.after(n)) == n

  form = n % presence.form_radix()
  positions = presence.positions_in(n)
  digits = if form == presence.mask_form() {
    digits_of_mask(positions, presence.species_count)
  } else {
    digits_of_list(positions, presence.species_count)
  }

  restacks(n / presence.form_radix(), presence.radices(form), digits)
}
