// A burnisher takes no copper off the plate. It presses the high metal under it into the low, so
// pits and lines get shallower, and what was around them sinks a little. The sides of that dish are
// kept too gentle to hold ink, so deep work only goes once it has been rubbed widely.
import gpu
import graphics { Extent, Grid }
import ../copper { Cell, Copper, copper_in }
import ../grids { is_same_size }
import ../rag
import ./dab { Dab, Row }
import ./gains { Gains, average, gain_at, plan }
import ./leeway
import ./leveling_proof { has_gained }
import ./patch { side }
import ./promises { has_same_metal, is_level_at, is_leveled }

pub fn level(edit cells: Grid<Cell>, dab: Dab) {
  claim is_same_size(cells, old cells) and copper_in(cells) == copper_in(old cells)
  claim is_leveled(cells, old cells, dab, average(old cells, dab))

  // Whites stay white, under the dab and around it.
  claim rag.is_no_darker(cells, old cells)

  // Metal that's level already gets no mark.
  claim every metal: Copper {
    if is_level_at(old cells, dab, metal) { has_same_metal(cells, old cells) }
  }

  // What one cell gains depends on all the others, so one thread works out the whole patch.
  leeways = leeway.of_patch(cells, dab.left(), dab.top())
  planned = gpu.Buffer.filled_by(1, _ => plan(cells, dab, leeways.items()))
  prove identical(planned.items()[0], plan(cells, dab, leeways.items()))
  add_gains(edit cells, dab, planned)
  proof leeway.keeps_whites(cells, old cells, average(old cells, dab))
  proof leveling_proof.keeps_copper(cells, old cells, dab, leeways.items())
  proof leveling_proof.spares_level_metal(cells, old cells, dab, leeways.items())
}

fn add_gains(edit cells: Grid<Cell>, dab: Dab, planned: gpu.Buffer<Gains>) {
  proved require planned.size == 1 and every y in 0..cells.height {
    every x in 0..cells.width {
      0 <= cells.at(x, y).metal + gain_at(planned.items()[0], dab, x, y) <= copper.thickness
    }
  }

  claim has_gained(cells, old cells, dab, planned.items()[0])

  (top, bottom) = dab.rows(0, cells.height)
  width = cells.width
  cells.cells.edit_items((edit all) => {
    add_to_rows(edit all[top * width..bottom * width], width, top, dab, planned.items())
  })
}

fn add_to_rows(edit rows: [Cell], width: Extent, top: Row, dab: Dab, planned: [Gains]) {
  proved require planned.size == 1 and every k, cell in rows {
    0 <= cell.metal + gain_at(planned[0], dab, k % width, top + k / width) <= copper.thickness
  }

  claim every k, was in old rows {
    rows[k] == Cell { ..was, metal: rows[k].metal }
      and rows[k].metal == was.metal + gain_at(planned[0], dab, k % width, top + k / width)
  }

  gpu.each(edit rows, (k, edit cell) => {
    (x, y) = (k % width, top + k / width)
    if dab.is_near(x, y, 0) {
      cell.metal += planned[0][(y - dab.top()) * side + x - dab.left()]
    }
  })
}
