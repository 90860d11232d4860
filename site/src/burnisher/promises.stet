// What a dab may do to the metal. These only serve claims, and call none of the code that they
// judge.
import graphics { Grid }
import ../copper { Cell }
import ./dab { Dab, is_under }

// A move goes some of the way, or none of it, and no further.
pub spec fn is_toward(moved: Int, way: Int) -> Bool { min(way, 0) <= moved <= max(way, 0) }

// Only the metal under the dab has changed. Each cell has come toward one height, and not past it.
pub spec fn is_leveled(now: Grid<Cell>, before: Grid<Cell>, dab: Dab, height: Int) -> Bool {
  every y in 0..before.height {
    every x in 0..before.width {
      (cell, was) = (now.at(x, y), before.at(x, y))
      cell == Cell { ..was, metal: cell.metal }
        and (cell == was or is_under(dab, x, y))
        and is_toward(cell.metal - was.metal, height - was.metal)
    }
  }
}

pub spec fn is_level_at(cells: Grid<Cell>, dab: Dab, metal: Int) -> Bool {
  every y in 0..cells.height {
    every x in 0..cells.width { cells.at(x, y).metal == metal or not is_under(dab, x, y) }
  }
}

pub spec fn has_same_metal(now: Grid<Cell>, before: Grid<Cell>) -> Bool {
  every y in 0..before.height {
    every x in 0..before.width { now.at(x, y).metal == before.at(x, y).metal }
  }
}
