// Adds up a day's hauls by species.

must only panic explicitly

import ./hauls { Haul }

// A day can have 2^32 - 1 hauls of that many kilograms each, which is more than an Int holds.
pub data Total { species: Int, kg: u64 }

// Returns a total for each species that a haul lists, in order of code.
pub fn totals_of(hauls: [Haul]) -> List<Total> {
  var sums = Map<Int, u64>()
  for haul in hauls {
    for item in haul.catches {
      sums[item.species] = (sums.get(item.species) else 0) + u64(item.kg)
    }
  }

  sums.keys().sorted().map(species => Total { species, kg: sums[species] })
}
