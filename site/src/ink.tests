import ./strokes { Tool }

const depth = 8_000

// A plate with a fine groove in column 10, and a hollow as deep from column 30 to column 69.
fn inked() -> Grid<Ink> {
  var cells = Grid.filled(80, 20, Cell {})
  cells.update((x, _, edit cell) => {
    if x == 10 or 30 <= x < 70 { cell.metal -= depth }
  })

  var inks = clean(cells)
  strokes.apply(edit inks, [pass(:roller)], (x, y, stroke, edit ink) => {
    ink.mark(x, y, stroke, cells.at(x, y).depth())
  })

  inks
}

fn pass(tool: Tool) -> Stroke { tool.stroke(vec2(0, 10), vec2(80, 10)) }

fn wipe(edit inks: Grid<Ink>, rubs: [Stroke]) {
  strokes.apply(edit inks, rubs, (x, y, stroke, edit ink) => ink.mark(x, y, stroke, 0))
}

test "the roller fills the grooves and coats the rest" {
  expect inked().at(10, 10).amount == depth + coat and inked().at(20, 10).amount == coat
}

test "wiping leaves a fine groove full, and a broad hollow pale but for its edges" {
  var inks = inked()
  wipe(edit inks, [pass(:rag); 20])
  expect inks.at(20, 10).amount == plate_tone
  expect inks.at(10, 10).amount > depth * 9 / 10
  expect inks.at(50, 10).amount == plate_tone
  expect inks.at(30, 10).amount > depth * 9 / 10 and inks.at(69, 10).amount > depth * 9 / 10
}

test "one pass of the rag leaves a veil of ink" {
  var inks = inked()
  wipe(edit inks, [pass(:rag)])
  expect coat / 10 < inks.at(20, 10).amount < coat / 2
}

test "a rag that's held still takes nothing" {
  var inks = inked()
  wipe(edit inks, [Tool.rag.stroke(vec2(20, 10), vec2(20, 10))])
  expect inks.at(20, 10).amount == coat
}
