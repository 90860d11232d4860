import ./cover { Cover }

test "wax roofs a shallow hollow, and crumbles over a deep one" {
  expect Resist {}.is_wet(copper.thickness - 1) and Resist {}.bare(copper.thickness - 4_000) == 0
  expect Resist {}.bare(copper.thickness - 7_000) == whole
}

test "a grain roofs a deeper hollow than wax, until the bath has loosened it" {
  var grain = Cover.dusted(copper.thickness, true).resist
  for _ in 0..1_200 { grain.loosen() }
  expect grain.bare(copper.thickness - 12_000) == 0
    and grain.bare(copper.thickness - 15_000) == whole
  for _ in 0..600 { grain.loosen() }
  expect grain.bare(copper.thickness - 4_000) == 0 and grain.bare(copper.thickness - 7_000) == whole
}
