// Adds up a day's hauls by species.

must only panic explicitly

import ./hauls { Catch, Haul }
import ./order { is_ascending }

// A day can have 2^32 - 1 hauls of that many kilograms each, which is more than an Int holds.
pub data Total { species: Int, kg: u64 }

// Whether a haul has each species once, at a weight that some tables could allow.
pub spec fn can_be_added(haul: Haul) -> Bool {
  is_ascending(haul.catches.map(item => item.species))
    and every item in haul.catches { 0 <= item.kg <= u32.max_value() }
}

spec fn kg_among(catches: [Catch], species: Int) -> Int {
  catches.sum(item => if item.species == species { item.kg } else { 0 })
}

spec fn kg_in(hauls: [Haul], species: Int) -> Int {
  hauls.sum(haul => kg_among(haul.catches, species))
}

spec fn is_listed(hauls: [Haul], species: Int) -> Bool {
  any haul in hauls {
    any item in haul.catches { item.species == species }
  }
}

// Whether these are the exact totals of just the species that the hauls list, in order of code.
pub spec fn are_totals(totals: [Total], hauls: [Haul]) -> Bool {
  codes = totals.map(total => total.species)
  is_ascending(codes)
    and (every species: Int { codes.has(species) == is_listed(hauls, species) })
    and every total in totals { total.kg == kg_in(hauls, total.species) }
}

pub fn totals_of(hauls: [Haul]) -> List<Total> {
  proved require hauls.size <= u32.max_value() and every haul in hauls { can_be_added(haul) }

  claim are_totals(result, hauls)

  var sums = Map<Int, u64>()
  for i, haul in hauls {
    invariant every species: Int { sums.has(species) == is_listed(hauls[..i], species) }
    invariant every species: Int { (sums.get(species) else 0) == kg_in(hauls[..i], species) }
    invariant every _, kg in sums { kg <= i * u32.max_value() }

    add_haul(edit sums, haul)
  }

  sums.keys().sorted().map(species => Total { species, kg: sums[species] })
}

fn add_haul(edit sums: Map<Int, u64>, haul: Haul) {
  proved require can_be_added(haul)
  proved require every _, kg in sums { kg + u32.max_value() <= u64.max_value() }

  claim every species: Int {
    sums.has(species)
      == ((old sums).has(species) or any item in haul.catches { item.species == species })
  }

  claim every species: Int {
    (sums.get(species) else 0) == ((old sums).get(species) else 0) + kg_among(haul.catches, species)
  }

  claim every species: Int {
    (sums.get(species) else 0) <= ((old sums).get(species) else 0) + u32.max_value()
  }

  for i, item in haul.catches {
    invariant every species: Int {
      sums.has(species)
        == ((old sums).has(species) or any done in haul.catches[..i] { done.species == species })
    }

    invariant every species: Int {
      (sums.get(species) else 0)
        == ((old sums).get(species) else 0) + kg_among(haul.catches[..i], species)
    }

    sums[item.species] = (sums.get(item.species) else 0) + u64(item.kg)
  }
}

// The rest of this file is only for the proofs.

pub proof fn totals_are_unique(a: [Total], b: [Total], hauls: [Haul]) {
  require are_totals(a, hauls), are_totals(b, hauls)

  claim a == b

  same_members_sorted(a.map(total => total.species), b.map(total => total.species), (x, y) => x < y)
}
