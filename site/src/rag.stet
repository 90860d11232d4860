// How much ink the metal's shape holds against a rag. The rag rides on the high metal and sags
// between, so it skims over a fine groove and scoops out a broad hollow.
import graphics { Grid }
import ./copper { Cell, Copper }

// A rag that's held up some cells away sags by this much times the square of the distance.
pub const sag = 130

// A hold of this much hardly shows in a print.
pub const faint = 200

// The distances at which the rag feels for something to ride on, and the directions.
const spans: [i32; 6] = [1, 2, 3, 5, 8, longest_span]
pub const longest_span = 12

const directions: [(i32, i32); 8] = [
  (1, 0), (1, 1), (0, 1), (-1, 1), (-1, 0), (-1, -1), (0, -1), (1, -1),
]

// How far above the metal the rag stays, in column x and row y.
pub fn hold(cells: Grid<Cell>, x: Size, y: Size) -> Copper {
  claim is_fair_hold(result, cells, x, y)
  claim every (dx, dy) in feelers { lift(cells, x, y, dx, dy) <= result }
  claim result == 0 or any (dx, dy) in feelers { lift(cells, x, y, dx, dy) == result }

  var reached = cells.at(x, y).depth()
  for span in spans {
    for (across, down) in directions {
      (dx, dy) = (across * span, down * span)
      reached = min(reached, cells.at(x + dx, y + dy).depth() + (dx * dx + dy * dy) * sag)
    }
  }

  cells.at(x, y).depth() - reached
}

// Every place that the rag feels, from the cell that it's over.
pub const feelers: [(i32, i32)] =
  spans.flat_map(span => directions.map(((a, b)) => (a * span, b * span)))

// How far above a cell the metal at one of those places would keep the rag.
pub spec fn lift(cells: Grid<Cell>, x: Size, y: Size, dx: i32, dy: i32) -> Int {
  cells.at(x + dx, y + dy).metal - cells.at(x, y).metal - drop(dx, dy)
}

pub spec fn drop(dx: Int, dy: Int) -> Int { (dx * dx + dy * dy) * sag }

// What a cell may hold against the rag, on top of the plate's tone of 70. This has its own numbers,
// so that a slip in the rag's can't change it too.
pub spec fn is_fair_hold(held: Int, cells: Grid<Cell>, x: Size, y: Size) -> Bool {
  metal = cells.at(x, y).metal

  // A fine groove stays full to within 260 units of its rim, whichever way it runs.
  is_rich = every dy in -1..=1 {
    every dx in -1..=1 { held >= cells.at(x + dx, y + dy).metal - metal - 260 }
  }

  // A hollow keeps nothing where the rag can sag to its floor, or where it has no rim within 12
  // cells.
  is_broad = every dy in -12..=12 {
    every dx in -12..=12 {
      cells.at(x + dx, y + dy).metal - metal <= (dx * dx + dy * dy) * 130
    }
  }

  0 <= held <= copper.thickness - metal and is_rich and (held == 0 or not is_broad)
}

// No cell holds more ink than it did, unless that's at most 200 units, which print a tone of 9.
pub spec fn is_no_darker(now: Grid<Cell>, before: Grid<Cell>) -> Bool {
  every y in 0..before.height {
    every x in 0..before.width { hold(now, x, y) <= max(hold(before, x, y), 200) }
  }
}
