import ./samples { cod, haddock, halibut, haul_of, redfish }

test "each species is added up over the hauls, in order of code" {
  hauls = [haul_of([(haddock, 5), (halibut, 40)]), haul_of([]), haul_of([(cod, 7), (haddock, 6)])]
  expect totals_of(hauls) == [
    Total { species: cod, kg: 7 },
    Total { species: haddock, kg: 11 },
    Total { species: halibut, kg: 40 },
  ]
}

test "a species that's listed at 0 kg has a total, and one that isn't listed has none" {
  expect totals_of([haul_of([(redfish, 0)])]) == [Total { species: redfish, kg: 0 }]
  expect totals_of([haul_of([])]) == []
  expect totals_of([]) == []
}

test "a total can be more than any one weight's range allows" {
  expect totals_of(List.filled(3, haul_of([(cod, 0xffff_ffff)])))
    == [Total { species: cod, kg: 3 * 0xffff_ffff }]
}
