import ./samples { cod, haddock, halibut, haul_of, redfish, small_tables }

test "a haul's catches are put in order of species" {
  expect checked(small_tables(), haul_of([(halibut, 40), (cod, 900), (redfish, 0)]))
    == haul_of([(cod, 900), (redfish, 0), (halibut, 40)])
}

test "a haul may have caught nothing" { expect checked(small_tables(), haul_of([])) == haul_of([]) }

test "a weight at either end of its range is allowed" {
  expect checked(small_tables(), haul_of([(halibut, each(10, 109))])) succeeds
}

test "a weight outside its own species' range is refused" {
  kg = each(9, 110, 0, -10, (1 << 32) + 10, Int.min_value(), Int.max_value())
  expect checked(small_tables(), haul_of([(cod, 110), (halibut, kg)])) fails problem
    and problem == :weight_out_of_range(Catch { species: halibut, kg })
}

test "a code that isn't in the tables is refused" {
  expect checked(small_tables(), Haul { ..haul_of([]), area: 523 }) fails :unknown_area(523)
  expect checked(small_tables(), Haul { ..haul_of([]), gear: 0 }) fails :unknown_gear(0)
  expect checked(small_tables(), haul_of([(cod, 1), (4, 1)])) fails :unknown_species(4)
}

test "a species that's listed twice is refused, and not added up" {
  expect checked(
    small_tables(),
    haul_of([(haddock, 5), (cod, 1), (haddock, 5)]),
  ) fails :repeated_species(2)
}
