// The bytes of a message, as FORMAT.md's table gives them. It's only for claims, and calls none of
// the code that writes or reads a message, so a slip there can't change what the claims say.

import leb128
import ./hauls { Catch, Haul }
import ./message { Header }
import ./number { Digit, bytes_of, stacked }
import ./presence { Presence, is_list_no_longer }
import ./tables { Range, Tables }

// The one message that has this header and these hauls, whose catches are in order of species.
pub spec fn message_for(tables: Tables, header: Header, hauls: [Haul]) -> [u8] {
  digits = digits_of_header(tables, header) + digits_of_hauls(tables, hauls)
  leb128.encoding(Int(tables.version)) + tag_for(header.revision) + bytes_of(stacked(digits, 1))
}

// Only a correction has a tag. No message has a revision above 99.
pub spec fn tag_for(revision: Int) -> [u8] {
  if 1 <= revision <= 99 { [0, u8(revision)] } else { [] }
}

pub spec fn digits_of_header(tables: Tables, header: Header) -> [Digit] {
  [
    ranged(header.vessel, tables.vessels),
    ranged(header.day, tables.days),
    Digit { value: header.haul_count, radix: tables.max_hauls + 1 },
    Digit { value: header.first_haul, radix: max(header.haul_count, 1) },
  ]
}

// The last haul's digits are the lowest.
pub spec fn digits_of_hauls(tables: Tables, hauls: [Haul]) -> [Digit] {
  last = hauls.last() else return []
  digits_of_haul(tables, last) + digits_of_hauls(tables, hauls[..hauls.size - 1])
}

pub spec fn digits_of_haul(tables: Tables, haul: Haul) -> [Digit] {
  [coded(haul.area, tables.areas), coded(haul.gear, tables.gears)]
    + digits_of_species(tables.presence, haul.catches.map(item => position_of(tables, item)))
    + haul.catches.map(item => weight_digit(tables, item))
}

// The form, and then the list or the mask.
pub spec fn digits_of_species(presence: Presence, positions: [Int]) -> [Digit] {
  count = presence.species_count
  forms = presence.longest_list + 2
  if is_list_no_longer(positions.size, count) {
    [Digit { value: positions.size, radix: forms }] + digits_of_list(positions, count)
  } else {
    [Digit { value: forms - 1, radix: forms }] + digits_of_mask(positions, count)
  }
}

pub spec fn digits_of_list(positions: [Int], species_count: Int) -> [Digit] {
  positions.map(position => Digit { value: position, radix: species_count })
}

pub spec fn digits_of_mask(positions: [Int], species_count: Int) -> [Digit] {
  range_list(0, species_count).map(i => Digit { value: Int(positions.has(i)), radix: 2 })
}

pub spec fn weight_digit(tables: Tables, item: Catch) -> Digit {
  ranged(item.kg, tables.species[position_of(tables, item)].kg)
}

// A code that isn't in the tables gets position 0, here and in `coded`. No message has one.
pub spec fn position_of(tables: Tables, item: Catch) -> Int {
  tables.species.find_where(entry => entry.code == item.species) else 0
}

spec fn coded(code: Int, codes: [Int]) -> Digit {
  Digit { value: codes.find(code) else 0, radix: codes.size }
}

spec fn ranged(value: Int, range: Range) -> Digit {
  Digit { value: value - range.min, radix: range.max - range.min + 1 }
}
