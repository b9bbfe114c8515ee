import ./samples { cod, haddock, halibut, haul_of, redfish, saithe, small_tables }

fn pushed(haul: Haul) -> Number {
  var number = Number.new()
  push_haul(small_tables(), edit number, haul)
  number
}

test "a haul with a list, worked by hand" {
  weights = (1234 - 1) + 10_000 * ((40 - 10) + 100 * 1)
  species = 2 + 4 * (0 + 5 * (4 + 5 * weights))
  expect pushed(haul_of([(cod, 1234), (halibut, 40)])).bytes()
    == u32(1 + 3 * (1 + 2 * species)).be_bytes()
}

test "a haul with a mask, worked by hand" {
  weights = (1234 - 1) + 10_000 * (7 + 1000 * ((40 - 10) + 100 * 1))
  species = 3 + 4 * (0b11001 + 32 * weights)
  expect pushed(haul_of([(cod, 1234), (redfish, 7), (halibut, 40)])).bytes()
    == u64(1 + 3 * (1 + 2 * species)).be_bytes()[3..]
}

test "a haul comes back, with weights at the ends of their ranges" {
  haul = haul_of(
    each(
      List<(Int, Int)>(),
      [(redfish, 0)],
      [(cod, 1), (haddock, 1), (saithe, 1), (redfish, 0), (halibut, 10)],
      [(cod, 10_000), (haddock, 5000), (saithe, 5000), (redfish, 999), (halibut, 109)],
    )
  )

  var number = pushed(haul)
  expect pop_haul(small_tables(), edit number) == haul
  expect number.is_empty()
}
