fn plate_of(width: Int, height: Int, metal_at: fn(Int, Int) -> Int) -> Grid<Cell> {
  metals = List.filled_by(width * height, k => i32(metal_at(k % width, k / width)))
  var cells = Grid.filled(width, height, Cell {})
  cells.update((x, y, edit cell) => { cell.metal = metals[y * width + x] })
  cells
}

fn metals(cells: Grid<Cell>) -> List<Int> { cells.cells.items().map(cell => Int(cell.metal)) }

const middle = Dab { x: 20 * 16, y: 20 * 16 }

test "a dab makes a groove shallower, with metal from around it, and doesn't widen it" {
  var cells = plate_of(40, 40, (x, _) => if x == 20 { 50_000 } else { 60_000 })
  level(edit cells, middle)
  expect 50_500 < cells.at(20, 20).metal < 51_000
  expect 59_900 < cells.at(19, 20).metal < 60_000
  expect cells.at(19, 20).metal == cells.at(16, 20).metal
  expect metals(cells).sum() == 1_600 * 60_000 - 40 * 10_000
}

test "one small pit is filled in the end, however shallow or deep it is" {
  depth = each(300, 5_000, 60_000)
  var cells = plate_of(40, 40, (x, y) => if (x, y) == (20, 20) { 60_000 - depth } else { 60_000 })
  for _ in 0..120 { level(edit cells, middle) }
  expect (cells.at(20, 20).metal - cells.at(21, 20).metal).abs() <= 20
}

// Sixteenths of a cell, on a plate of 30 cells or up to 14 past its edge.
type Near = i32 where -224 <= it <= 704

test "level metal is left as it is, at any depth and at the plate's edge" (
  metal: Copper,
  x: Near,
  y: Near,
) {
  var cells = plate_of(30, 30, (_, _) => metal)
  level(edit cells, Dab { x, y })
  expect metals(cells).all(it => it == metal)
}

test "a dab keeps all the metal, stays within 12 cells, and makes no new high or low" (
  pattern: [Copper; 7],
  x: Near,
  y: Near,
) {
  var cells = plate_of(30, 30, (u, v) => pattern[(u * u + v * 3) % 7])
  before = metals(cells)
  level(edit cells, Dab { x, y })
  after = metals(cells)
  expect after.sum() == before.sum()
  expect after.all(it => pattern.any(low => low <= it) and pattern.any(high => it <= high))
  for k in 0..900 {
    (across, down) = (F64(k % 30) + 0.5 - F64(x) / 16.0, F64(k / 30) + 0.5 - F64(y) / 16.0)
    expect after[k] == before[k] or across * across + down * down < 144.0
  }
}

fn holds(cells: Grid<Cell>) -> List<Int> {
  List.filled_by(900, k => Int(rag.hold(cells, k % 30, k / 30)))
}

// Terraces have broad whites with steps between them, which is where a rubbed edge would show.
test "whatever the metal's shape, no cell comes to hold more ink than it did, or than hardly shows" (
  pattern: [Copper; 7],
  x: Near,
  y: Near,
) {
  terrace = each(1, 11)
  var cells = plate_of(30, 30, (u, v) => pattern[(u / terrace * 2 + v / terrace * 3) % 7])
  before = holds(cells)
  for _ in 0..3 { level(edit cells, Dab { x, y }) }
  for k, now in holds(cells) { expect now <= max(before[k], 200) }
}
