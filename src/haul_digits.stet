// A haul as digits. From the lowest, they're its area, its gear, which species it has, and then a
// weight for each of those, counted from the least that the species may have.

must only panic explicitly

import ./format { digits_of_haul, position_of, digits_of_species, weight_digit }
import ./hauls { Catch, Haul, is_checked }
import ./number { Number, Radix, above, digits_of, restacks, stacked, stacks_in_turn }
import ./order { is_ascending }
import ./presence { species_follow_format }
import ./tables { Tables }

// Whether n's lowest digits are this haul.
pub spec fn starts_with_haul(tables: Tables, n: Int, haul: Haul) -> Bool {
  if n < 0 { return false }
  rest = n / tables.areas.size / tables.gears.size
  positions = tables.presence.positions_in(rest)
  weights = digits_of(tables.presence.after(rest), weight_radices(tables, positions))

  haul.area == tables.areas[n % tables.areas.size]
    and haul.gear == tables.gears[n / tables.areas.size % tables.gears.size]
    and tables.presence.has_shorter_form(rest)
    and are_catches(tables, positions, weights, haul.catches)
}

// What's left of n without its lowest haul.
pub spec fn after_haul(tables: Tables, n: Int) -> Int {
  claim 0 <= result <= max(n, 0) / 2

  if n < 0 { return 0 }
  rest = n / tables.areas.size / tables.gears.size
  above(tables.presence.after(rest), weight_radices(tables, tables.presence.positions_in(rest)))
}

spec fn are_catches(tables: Tables, positions: [Int], weights: [Int], catches: [Catch]) -> Bool {
  positions.size == catches.size and weights.size == catches.size and every i in 0..catches.size {
    0 <= positions[i] < tables.species.size
      and catches[i].species == tables.species[positions[i]].code
      and catches[i].kg == tables.species[positions[i]].kg.min + weights[i]
  }
}

spec fn weight_radices(tables: Tables, positions: [Int]) -> [Radix] {
  require every position in positions { 0 <= position < tables.species.size }

  positions.map(position => tables.species[position].kg.radix())
}

pub fn push_haul(tables: Tables, edit number: Number, haul: Haul) {
  proved require is_checked(tables, haul)

  claim starts_with_haul(tables, number.value(), haul)
  claim after_haul(tables, number.value()) == (old number).value()

  var positions = List<Int>(), weights = List<Int>(), radices = List<Radix>()
  for i, item in haul.catches {
    invariant are_catches(tables, positions, weights, haul.catches[..i])
    invariant radices == weight_radices(tables, positions)

    position = tables.find_species(item.species) else panic("the species was checked")
    range = tables.species[position].kg
    positions.push(position)
    weights.push(item.kg - range.min)
    radices.push(range.radix())
  }

  area = tables.areas.find(haul.area) else panic("the area was checked")
  gear = tables.gears.find(haul.gear) else panic("the gear was checked")

  number.push_all(weights, radices)
  tables.presence.push(edit number, positions)
  number.push(gear, tables.gears.size)
  number.push(area, tables.areas.size)
}

// Returns none if the haul doesn't name its species in the shorter form. If the number wasn't made
// by `push_haul`, the species may be out of order or repeated.
pub fn pop_haul(tables: Tables, edit number: Number) -> Haul? {
  claim every haul: Haul {
    starts_with_haul(tables, (old number).value(), haul) == (result == haul)
  }

  claim if result is some(haul) {
    number.value() == after_haul(tables, (old number).value())
      and is_checked(tables, haul) == is_ascending(haul.catches.map(item => item.species))
  }

  area = tables.areas[number.pop(tables.areas.size)]
  gear = tables.gears[number.pop(tables.gears.size)]
  positions = try tables.presence.pop(edit number)
  weights = number.pop_all(positions.map(position => tables.species[position].kg.radix()))
  catches = List.filled_by(positions.size, i => {
    entry = tables.species[positions[i]]
    Catch { species: entry.code, kg: entry.kg.min + weights[i] }
  })

  Haul { area, gear, catches }
}

// The rest of this file is only for the proofs.

// Digits that are read as a haul are the format's digits for it.
pub proof fn haul_follows_format(tables: Tables, n: Int, haul: Haul) {
  require starts_with_haul(tables, n, haul)

  claim stacked(digits_of_haul(tables, haul), after_haul(tables, n)) == n

  rest = n / tables.areas.size / tables.gears.size
  positions = tables.presence.positions_in(rest)
  prove haul.catches.map(item => position_of(tables, item)) == positions
  species = digits_of_species(tables.presence, positions)
  weights = haul.catches.map(item => weight_digit(tables, item))
  restacks(tables.presence.after(rest), weight_radices(tables, positions), weights)
  species_follow_format(tables.presence, rest)
  stacks_in_turn(species, weights, after_haul(tables, n))
  prove digits_of_haul(tables, haul)[2..] == species + weights
}
