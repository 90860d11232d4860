import ./tests/helpers/small_plate { total_copper }

const bare = Site { contact: whole }

fn traded(cells: [Cell], sites: [Site], film_gap: Gap, bath_gap: Gap) -> List<Cell> {
  var next = List.filled(cells.size, Cell {})
  trade(cells, sites, film_gap, bath_gap, edit next)
  next
}

test "liquid bites in proportion to how fresh it is" {
  var cells = [Cell {}, Cell { spent_film: capacity / 2 }, Cell { spent_film: capacity }]
  bite(edit cells, [bare; 3])
  expect cells.map(cell => Int(cell.depth())) == [24, 12, 0]
}

test "the last of a cell's metal is eaten, and no more" {
  var cells = [Cell { metal: 5 }]
  bite(edit cells, [bare])
  expect cells[0] == Cell { metal: 0, spent_film: 5 }
}

test "spent film rises into the bath only through an open mouth" {
  var cells = [Cell { spent_film: 400 }; 2]
  bite(edit cells, [Site { mouth: whole }, Site {}])
  expect cells == [Cell { spent_film: 300, spent_bath: 100 }, Cell { spent_film: 400 }]
}

test "spent film seeps to a partner that it's joined to" {
  cells = [Cell { spent_film: 1600 }, Cell {}, Cell { spent_film: 1600 }]
  after = traded(cells, [Site { is_joined: true }, Site {}, Site {}], 1, 1)
  expect after.map(cell => Int(cell.spent_film)) == [1500, 100, 1600]
}

test "a current carries spent bath to its partner, past the cells between" {
  cells = [Cell { spent_bath: 1000 }, Cell {}, Cell {}]
  after = traded(cells, [Site { sent: whole / 4 }; 3], 1, 2)
  expect after.map(cell => Int(cell.spent_bath)) == [750, 0, 250]
}

test "no copper is lost, whatever the sites" (tray: List<(Cell, Site)>, near: u8, far: u8) {
  (cells, sites) = (tray.map(pair => pair.0), tray.map(pair => pair.1))
  var after = traded(cells, sites, Int(near % 4) + 1, Int(far % 8) + 1)
  bite(edit after, sites)
  expect total_copper(after) == total_copper(cells)
}
