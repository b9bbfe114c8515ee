// Tables and hauls that the tests share.

import ./hauls { Catch, Haul }
import ./tables { Definition, Range, Species, Tables }

pub const cod = 1
pub const haddock = 2
pub const saithe = 3
pub const redfish = 5
pub const halibut = 21

// Tables that are small enough to work a message out by hand.
pub fn small_definition() -> Definition {
  Definition {
    version: 7,
    vessels: Range { min: 1000, max: 1999 },
    days: Range { min: 1, max: 365 },
    max_hauls: 99,
    areas: [521, 522, 571],
    gears: [1, 6],
    species: [
      Species { code: cod, kg: Range { min: 1, max: 10_000 } },
      Species { code: haddock, kg: Range { min: 1, max: 5000 } },
      Species { code: saithe, kg: Range { min: 1, max: 5000 } },
      Species { code: redfish, kg: Range { min: 0, max: 999 } },
      Species { code: halibut, kg: Range { min: 10, max: 109 } },
    ],
  }
}

pub fn small_tables() -> Tables { Tables.new(small_definition()) }

// Returns a haul that has these pairs of a species and a weight.
pub fn haul_of(catches: [(Int, Int)]) -> Haul {
  Haul { area: 522, gear: 6, catches: catches.map(((species, kg)) => Catch { species, kg }) }
}
