// The ink that a dab leaves, under it and around it.
import gpu
import graphics { Grid }
import ../copper { Cell }
import ../grids { is_same_size }
import ../ink { Ink, hold_at, plate_tone }
import ../rag { faint, is_fair_hold, longest_span }
import ./dab { Dab, Row, is_under }

// Follows a dab that has just leveled `cells`. The rag rides on metal from afar, so the cells
// around the dab hold a new amount too. They lose what they no longer hold, as they would with new
// ink, but only those under it have their loose ink rubbed off.
pub fn update(edit inks: Grid<Ink>, cells: Grid<Cell>, dab: Dab) {
  proved require is_same_size(inks, cells)
  claim is_same_size(inks, cells) and is_burnished(inks, old inks, cells, dab)

  // It leaves no ink to be seen where new ink wouldn't stay.
  claim every y in 0..cells.height {
    every x in 0..cells.width { surplus(inks.at(x, y)) <= surplus(old inks.at(x, y)) }
  }

  (top, bottom) = dab.rows(longest_span, cells.height)
  inks.cells.edit_items((edit all) => {
    burnish_rows(edit all[top * cells.width..bottom * cells.width], cells, top, dab)
  })
}

// The ink that a cell has beyond what it holds, and beyond the 270 units that hardly show.
spec fn surplus(ink: Ink) -> Int { max(ink.amount - max(ink.held, 270), 0) }

// Under the dab, a cell keeps just as much of its ink as it now holds. Any other can only lose as
// much as its hold has fallen, and none changes that's out of the rag's reach.
spec fn is_burnished(now: Grid<Ink>, before: Grid<Ink>, cells: Grid<Cell>, dab: Dab) -> Bool {
  every y in 0..cells.height {
    every x in 0..cells.width {
      (ink, was) = (now.at(x, y), before.at(x, y))
      if is_under(dab, x, y) {
        ink.amount == min(was.amount, ink.held) and is_fair_hold(ink.held - 70, cells, x, y)
      } else if dab.is_near(x, y, 12) {
        was.amount - max(was.held - max(ink.held, 270), 0) <= ink.amount <= was.amount
      } else {
        ink.amount == was.amount
      }
    }
  }
}

fn burnish_rows(edit rows: [Ink], cells: Grid<Cell>, top: Row, dab: Dab) {
  claim every k, was in old rows {
    rows[k] == burnished(was, cells, k % cells.width, top + k / cells.width, dab)
  }

  gpu.each(edit rows, (k, edit ink) => {
    ink = burnished(ink, cells, k % cells.width, top + k / cells.width, dab)
  })
}

inline fn burnished(ink: Ink, cells: Grid<Cell>, x: Size, y: Size, dab: Dab) -> Ink {
  if not dab.is_near(x, y, longest_span) { return ink }
  held = hold_at(cells, x, y)

  // A faint hold comes and goes from dab to dab, and following it would wear a veil away.
  freed = max(ink.held - max(held, plate_tone + faint), 0)
  most = if dab.covers(x, y) { held } else { max(ink.amount, ink.held) - freed }
  Ink { ..ink, held, amount: min(ink.amount, most) }
}
