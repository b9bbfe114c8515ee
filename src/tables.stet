// The tables that the boats and the office share. They give each field's possible values, and so
// the radix of its digit.

must only panic explicitly

import ./number { Radix }
import ./order { first_repeat, has_no_repeats, is_ascending }
import ./presence { Presence }

// The numbers from `min` to `max`, including both.
pub data Range { min: u32, max: u32 }

pub fn Range.has(self, n: Int) -> Bool { @min <= n <= @max }

pub fn Range.radix(self) -> Radix {
  require @min <= @max

  Int(@max) - @min + 1
}

// A species, and how many kilograms of it one haul may have.
pub data Species { code: Int, kg: Range }

// The tables as the office publishes them. The lists may be in any order.
pub data Definition {
  // Has to change whenever anything else here does. One below 128 takes a byte in each message.
  version: u64,
  vessels: Range,
  // The days that may be reported, numbered as the office likes.
  days: Range,
  // The most hauls that one day's report may have.
  max_hauls: u32,
  areas: List<Int>,
  gears: List<Int>,
  species: List<Species>,
}

// A case that holds a number has the code of the entry that's at fault.
pub type BadTables =
  | no_vessels
  | no_days
  | no_areas
  | no_gears
  | no_species
  | no_weights(Int)
  | repeated_area(Int)
  | repeated_gear(Int)
  | repeated_species(Int)

BadTables is Shown {
  fn text(self) -> Text {
    match self {
      :no_vessels => "the range of vessels is empty"
      :no_days => "the range of days is empty"
      :no_areas => "there are no areas"
      :no_gears => "there is no gear"
      :no_species => "there are no species"
      :no_weights(code) => "the range of weights for species {code} is empty"
      :repeated_area(code) => "area {code} is listed twice"
      :repeated_gear(code) => "gear {code} is listed twice"
      :repeated_species(code) => "species {code} is listed twice"
    }
  }
}

// Says what's wrong with the definition. The caller owns the text.
export fn BadTables.describe(self) -> Text { "{self}" }

// Whether every field has a possible value, and every code has one meaning.
pub spec fn Definition.is_usable(self) -> Bool {
  @vessels.min <= @vessels.max
    and @days.min <= @days.max
    and @areas.size >= 1
    and @gears.size >= 1
    and @species.size >= 1
    and (every entry in @species { entry.kg.min <= entry.kg.max })
    and has_no_repeats(@areas)
    and has_no_repeats(@gears)
    and has_no_repeats(@species.map(entry => entry.code))
}

// Whether what a refusal says about the definition is true.
pub spec fn Definition.has_problem(self, problem: BadTables) -> Bool {
  match problem {
    :no_vessels => @vessels.min > @vessels.max
    :no_days => @days.min > @days.max
    :no_areas => @areas.size == 0
    :no_gears => @gears.size == 0
    :no_species => @species.size == 0
    :no_weights(code) => any entry in @species {
      entry.code == code and entry.kg.min > entry.kg.max
    }
    :repeated_area(code) => @areas.count_of(code) >= 2
    :repeated_gear(code) => @gears.count_of(code) >= 2
    :repeated_species(code) => @species.map(entry => entry.code).count_of(code) >= 2
  }
}

// Tables that have been checked. Their lists are sorted by code, so two programs agree on each
// entry's position even if they listed the entries in different orders.
pub type Tables {
  pub readonly version: u64,
  pub readonly vessels: Range,
  pub readonly days: Range,
  pub readonly max_hauls: u32,
  pub readonly areas: List<Int>,
  pub readonly gears: List<Int>,
  pub readonly species: List<Species>,
  pub readonly presence: Presence,
}
  claim @vessels.min <= @vessels.max and @days.min <= @days.max
  claim @areas.size >= 1 and @gears.size >= 1 and @species.size >= 1
  claim every entry in @species { entry.kg.min <= entry.kg.max }
  claim is_ascending(@areas) and is_ascending(@gears)
  claim is_ascending(@species.map(entry => entry.code))
  claim @presence.species_count == @species.size

// Checks the tables, and makes a copy of them to pack and unpack with.
export fn Tables.new(definition: Definition) -> Tables fails BadTables {
  claim succeeds == definition.is_usable()
  claim if fails problem { definition.has_problem(problem) }

  // The tables say just what the definition does.
  claim if succeeds {
    result.version == definition.version
      and result.vessels == definition.vessels
      and result.days == definition.days
      and result.max_hauls == definition.max_hauls
      and is_permutation(result.areas, definition.areas)
      and is_permutation(result.gears, definition.gears)
      and is_permutation(result.species, definition.species)
  }

  claim never panics
  claim terminates

  Definition { version, vessels, days, max_hauls, .. } = definition
  areas = definition.areas.sorted()
  gears = definition.gears.sorted()
  species = definition.species.sorted_by(entry => entry.code)

  if vessels.min > vessels.max { fail :no_vessels }
  if days.min > days.max { fail :no_days }
  if areas.is_empty() { fail :no_areas }
  if gears.is_empty() { fail :no_gears }
  if species.is_empty() { fail :no_species }
  if species.first_where(entry => entry.kg.min > entry.kg.max) is some(entry) {
    fail :no_weights(entry.code)
  }

  if first_repeat(areas) is some(code) { fail :repeated_area(code) }
  if first_repeat(gears) is some(code) { fail :repeated_gear(code) }
  if first_repeat(species.map(entry => entry.code)) is some(code) { fail :repeated_species(code) }

  presence = Presence.new(species.size)
  Tables { version, vessels, days, max_hauls, areas, gears, species, presence }
}

// Returns a species' position in the table.
pub fn Tables.find_species(self, code: Int) -> Size? {
  @species.find_where(entry => entry.code == code)
}
