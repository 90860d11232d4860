test "a print swaps left and right, but not top and bottom" {
  var inks = Grid.filled(3, 2, Ink {})
  inks.update((x, y, edit ink) => { ink = Ink { amount: i32(10 * y + x), held: 99 } })
  print = pull(inks)
  expect (print.width, print.height) == (3, 2)
  expect print.cells.items().map(amount => Int(amount)) == [2, 1, 0, 12, 11, 10]
}
