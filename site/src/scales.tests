test "both layers of liquid count as the bath" {
  cells = Grid.filled(100, 10, Cell { metal: 30_000, spent_film: 5_000, spent_bath: 10_000 })
  expect reading(weigh_rows(cells).items()) == Reading { plate: 336, bath: 168, total: 504 }
}

expect in_grams(261_003) == "261.003 g"
expect in_grams(40) == "0.040 g"
