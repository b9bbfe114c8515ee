import ./samples { small_definition, small_tables }

test "the order of a definition's lists doesn't matter" {
  var definition = small_definition()
  definition.areas.reverse()
  definition.gears.reverse()
  definition.species.reverse()
  expect Tables.new(definition) == small_tables()
}

test "tables in which a field has no possible value are refused" {
  good = small_definition()
  empty = Range { min: 2, max: 1 }
  expect Tables.new(Definition { ..good, vessels: empty }) fails :no_vessels
  expect Tables.new(Definition { ..good, days: empty }) fails :no_days
  expect Tables.new(Definition { ..good, areas: [] }) fails :no_areas
  expect Tables.new(Definition { ..good, gears: [] }) fails :no_gears
  expect Tables.new(Definition { ..good, species: [] }) fails :no_species
  expect Tables.new(Definition {
    ..good,
    species: [Species { code: 9, kg: empty }],
  }) fails :no_weights(9)
}

test "tables that list a code twice are refused" {
  good = small_definition()
  second_cod = Species { code: samples.cod, kg: Range { min: 0, max: 0 } }
  expect Tables.new(Definition { ..good, areas: [3, 4, 3] }) fails :repeated_area(3)
  expect Tables.new(Definition { ..good, gears: [6, 6] }) fails :repeated_gear(6)
  expect Tables.new(Definition {
    ..good,
    species: good.species + [second_cod],
  }) fails :repeated_species(1)
}

test "a range includes both of its ends" {
  range = Range { min: 10, max: 12 }
  expect [9, 10, 12, 13].map(n => range.has(n)) == [false, true, true, false]
  expect range.radix() == 3
  expect Range { min: 0, max: 0xffff_ffff }.radix() == 1 << 32
}

test "each fault in the tables has its own words" {
  expect BadTables.no_vessels.describe() == "the range of vessels is empty"
  expect BadTables.no_days.describe() == "the range of days is empty"
  expect BadTables.no_areas.describe() == "there are no areas"
  expect BadTables.no_gears.describe() == "there is no gear"
  expect BadTables.no_species.describe() == "there are no species"
  expect BadTables.no_weights(9).describe() == "the range of weights for species 9 is empty"
  expect BadTables.repeated_area(3).describe() == "area 3 is listed twice"
  expect BadTables.repeated_gear(6).describe() == "gear 6 is listed twice"
  expect BadTables.repeated_species(1).describe() == "species 1 is listed twice"
}
