// How far metal can be pressed about without making a white print dark. Metal that sinks leaves a
// step beside it, and so does metal that rises, and a steep step holds ink as a groove does. Any
// cell may come to have a faint hold, or the sides of a rubbed place could only slope so gently
// that a gray would never rub out.
import gpu
import graphics { Grid }
import ../copper { Cell, Copper, thickness }
import ../grids { is_same_size }
import ../rag { faint, longest_span, sag }
import ./patch { patch_size, side }
import ./promises { is_toward }

// The rag feels one cell from a square with `felt` cells on a side, and a patch from a larger one.
const felt = 1 + 2 * longest_span
const surround = side + 2 * longest_span

// The column or the row of a patch's corner.
pub type Corner = i32 where -100_000 <= it <= 100_000

// How far a cell's metal may sink, and how far it may rise.
pub data Leeway { down: Copper, up: Copper }

// The leeway of each cell of a patch, row by row.
pub fn of_patch(cells: Grid<Cell>, left: Corner, top: Corner) -> gpu.Buffer<Leeway> {
  claim result.size == patch_size and every k, it in result.items() {
    (x, y) = (left + k % side, top + k / side)
    not is_on(cells, x, y) or (can_sink(cells, x, y, it.down) and can_rise(cells, x, y, it.up))
  }

  ceilings = gpu.Buffer.filled_by(surround * surround, k => {
    ceiling(cells, left - longest_span + k % surround, top - longest_span + k / surround)
  })

  prove are_ceilings(ceilings.items(), cells, left, top)
  gpu.Buffer.filled_by(
    patch_size,
    k => of_cell(cells, ceilings.items(), left, top, k % side, k / side),
  )
}

spec fn are_ceilings(ceilings: [Copper], cells: Grid<Cell>, left: Corner, top: Corner) -> Bool {
  ceilings.size == surround * surround and every v in 0..surround {
    every u in 0..surround {
      ceilings[v * surround + u] == ceiling(cells, left - 12 + u, top - 12 + v)
    }
  }
}

fn of_cell(
  cells: Grid<Cell>,
  ceilings: [Copper],
  left: Corner,
  top: Corner,
  column: Size,
  row: Size,
) -> Leeway {
  require ceilings.size == surround * surround and column < side and row < side
  claim if are_ceilings(ceilings, cells, left, top) and is_on(cells, left + column, top + row) {
    can_sink(cells, left + column, top + row, result.down)
      and can_rise(cells, left + column, top + row, result.up)
  }

  (x, y) = (left + column, top + row)
  if not is_on(cells, x, y) { return Leeway { down: 0, up: 0 } }
  most = highest(ceilings, column, row)
  Leeway { down: max(faint - rag.hold(cells, x, y), 0), up: max(most - cells.at(x, y).metal, 0) }
}

fn is_on(cells: Grid<Cell>, x: Int, y: Int) -> Bool {
  0 <= x < cells.width and 0 <= y < cells.height
}

// How high the rag may ride over a cell.
fn ceiling(cells: Grid<Cell>, x: Int, y: Int) -> Copper {
  if not is_on(cells, x, y) { return thickness }
  min(cells.at(x, y).metal + max(rag.hold(cells, x, y), faint), thickness)
}

// How high a cell of the patch can be before it lifts the rag over any ceiling. This tries every
// cell in reach, since the rag feels the plate's edge from more than eight directions.
fn highest(ceilings: [Copper], column: Size, row: Size) -> Copper {
  require ceilings.size == surround * surround and column < side and row < side
  claim every v in 0..felt {
    every u in 0..felt {
      result
        <= ceilings[(row + v) * surround + column + u]
          + rag.drop(u - longest_span, v - longest_span)
    }
  }

  var most: Copper = thickness
  for v in 0..felt {
    for u in 0..felt {
      (dx, dy) = (i32(u) - longest_span, i32(v) - longest_span)
      most = min(most, ceilings[(row + v) * surround + column + u] + (dx * dx + dy * dy) * sag)
    }
  }

  most
}

// ## Why that's enough

// These have their own numbers, so that a slip in the code's can't change them too.
pub spec fn can_sink(cells: Grid<Cell>, x: Size, y: Size, way: Int) -> Bool {
  way <= 0 or rag.hold(cells, x, y) + way <= faint
}

pub spec fn can_rise(cells: Grid<Cell>, x: Size, y: Size, way: Int) -> Bool {
  way <= 0 or every v in y - 12..=y + 12 {
    every u in x - 12..=x + 12 {
      cells.at(x, y).metal + way <= ceiling(cells, u, v) + rag.drop(u - x, v - y)
    }
  }
}

// Each cell has come toward one height, and no further than it can safely go.
pub spec fn is_within_leeway(now: Grid<Cell>, before: Grid<Cell>, height: Int) -> Bool {
  is_same_size(now, before) and every y in 0..before.height {
    every x in 0..before.width {
      moved = now.at(x, y).metal - before.at(x, y).metal
      is_toward(moved, height - before.at(x, y).metal)
        and can_sink(before, x, y, -moved)
        and can_rise(before, x, y, moved)
    }
  }
}

// A cell's leeway supposes that the others stay still. But one that rises never passes one that
// sinks, so they can all move at once.
pub proof fn keeps_whites(now: Grid<Cell>, before: Grid<Cell>, height: Int) {
  require is_within_leeway(now, before, height)
  claim rag.is_no_darker(now, before)

  prove every y in 0..before.height {
    every x in 0..before.width { rag.hold(now, x, y) <= max(rag.hold(before, x, y), faint) }
  } by {
    keeps_cell(now, before, height, x, y)
  }
}

proof fn keeps_cell(now: Grid<Cell>, before: Grid<Cell>, height: Int, x: Size, y: Size) {
  require is_within_leeway(now, before, height) and x < before.width and y < before.height
  claim rag.hold(now, x, y) <= max(rag.hold(before, x, y), faint)

  prove every (dx, dy) in rag.feelers {
    rag.lift(now, x, y, dx, dy) <= max(rag.hold(before, x, y), faint)
  } by {
    keeps_step(now, before, height, x, y, dx, dy)
  }
}

proof fn keeps_step(
  now: Grid<Cell>,
  before: Grid<Cell>,
  height: Int,
  x: Size,
  y: Size,
  dx: i32,
  dy: i32,
) {
  require is_within_leeway(now, before, height) and x < before.width and y < before.height
  require -12 <= dx <= 12 and -12 <= dy <= 12
  require rag.lift(before, x, y, dx, dy) <= rag.hold(before, x, y)
  claim rag.lift(now, x, y, dx, dy) <= max(rag.hold(before, x, y), faint)

  (u, v) = ((x + dx).clamp(0, before.width - 1), (y + dy).clamp(0, before.height - 1))
  prove now.at(x + dx, y + dy) == now.at(u, v) and before.at(x + dx, y + dy) == before.at(u, v)
  prove (x - u) * (x - u) <= dx * dx and (y - v) * (y - v) <= dy * dy
  prove 0 <= rag.drop(x - u, y - v) <= rag.drop(dx, dy)
  prove can_rise(before, u, v, now.at(u, v).metal - before.at(u, v).metal)
  prove is_toward(now.at(x, y).metal - before.at(x, y).metal, height - before.at(x, y).metal)
  prove is_toward(now.at(u, v).metal - before.at(u, v).metal, height - before.at(u, v).metal)
}
