// A haul, and what the tables allow it to have.

must only panic explicitly

import ./order { first_repeat, is_ascending }
import ./tables { Tables }

// How much of one species was caught.
pub data Catch { species: Int, kg: Int }

// The area, the gear and each species are codes from the tables.
pub data Haul { area: Int, gear: Int, catches: List<Catch> }

pub type HaulProblem =
  | unknown_area(Int)
  | unknown_gear(Int)
  | unknown_species(Int)
  | repeated_species(Int)
  | weight_out_of_range(Catch)

HaulProblem is Shown {
  fn text(self) -> Text {
    match self {
      :unknown_area(code) => "area {code} isn't in the tables"
      :unknown_gear(code) => "gear {code} isn't in the tables"
      :unknown_species(code) => "species {code} isn't in the tables"
      :repeated_species(code) => "species {code} is listed twice"
      :weight_out_of_range(item) => "{item.kg} kg is out of range for species {item.species}"
    }
  }
}

pub spec fn is_allowed_catch(tables: Tables, item: Catch) -> Bool {
  any entry in tables.species {
    entry.code == item.species and entry.kg.min <= item.kg <= entry.kg.max
  }
}

// Whether the tables allow a haul, whatever the order of its catches.
pub spec fn is_allowed(tables: Tables, haul: Haul) -> Bool {
  tables.areas.has(haul.area)
    and tables.gears.has(haul.gear)
    and (every item in haul.catches { is_allowed_catch(tables, item) })
    and every j in 0..haul.catches.size {
      every i in 0..j { haul.catches[i].species != haul.catches[j].species }
    }
}

// Whether what a refusal says about the haul is true.
pub spec fn has_problem(tables: Tables, haul: Haul, problem: HaulProblem) -> Bool {
  match problem {
    :unknown_area(code) => code == haul.area and not tables.areas.has(code)
    :unknown_gear(code) => code == haul.gear and not tables.gears.has(code)
    :repeated_species(code) => haul.catches.map(item => item.species).count_of(code) >= 2
    else => any item in haul.catches { is_bad_catch(tables, item, problem) }
  }
}

spec fn is_bad_catch(tables: Tables, item: Catch, problem: HaulProblem) -> Bool {
  is_known = any entry in tables.species { entry.code == item.species }
  match problem {
    :unknown_species(code) => code == item.species and not is_known
    :weight_out_of_range(named) => named == item and is_known and not is_allowed_catch(tables, item)
    else => false
  }
}

// Whether a haul is allowed, and has its catches in the order that a message keeps them in.
pub spec fn is_checked(tables: Tables, haul: Haul) -> Bool {
  is_allowed(tables, haul) and is_ascending(haul.catches.map(item => item.species))
}

// Whether two hauls differ in nothing but the order of their catches.
pub spec fn is_same_haul(a: Haul, b: Haul) -> Bool {
  a.area == b.area and a.gear == b.gear and is_permutation(a.catches, b.catches)
}

// Returns the haul with its catches sorted by species, if the tables allow it.
pub fn checked(tables: Tables, haul: Haul) -> Haul fails HaulProblem {
  claim succeeds == is_allowed(tables, haul)
  claim if succeeds { is_checked(tables, result) and is_same_haul(result, haul) }
  claim if fails problem { has_problem(tables, haul, problem) }

  if not tables.areas.has(haul.area) { fail :unknown_area(haul.area) }
  if not tables.gears.has(haul.gear) { fail :unknown_gear(haul.gear) }
  for item in haul.catches { check_catch(tables, item) }

  catches = haul.catches.sorted_by(item => item.species)
  if first_repeat(catches.map(item => item.species)) is some(code) { fail :repeated_species(code) }
  Haul { area: haul.area, gear: haul.gear, catches }
}

fn check_catch(tables: Tables, item: Catch) fails HaulProblem {
  claim succeeds == is_allowed_catch(tables, item)
  claim if fails problem { is_bad_catch(tables, item, problem) }

  position = tables.find_species(item.species) else fail :unknown_species(item.species)
  if not tables.species[position].kg.has(item.kg) { fail :weight_out_of_range(item) }
}
