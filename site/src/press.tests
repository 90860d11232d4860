test "a print swaps left and right, but not top and bottom" {
  var inks = Grid.filled(3, 2, Ink {})
  inks.update((x, y, edit ink) => { ink = Ink { amount: i32(10 * y + x), held: 99 } })
  print = pull(inks)
  expect (print.width, print.height) == (3, 2)
  expect print.cells.items().map(amount => Int(amount)) == [2, 1, 0, 12, 11, 10]
}

test "the bench keeps the last six prints of each maker, in order" (makers: List<Maker>) {
  var prints = List<Print>()
  for k, maker in makers {
    lay(edit prints, Print { ink: Grid.filled(1, 1, Amount(k)), maker })
  }

  newest_first = List.filled_by(makers.size, k => k).reversed()
  expect prints.map(print => Int(print.ink.at(0, 0)))
    == newest_first.filter(k => makers[k..].count(maker => maker == makers[k]) <= 6)
}
