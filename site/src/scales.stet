// Weighs the copper that's really in the cells, so that a person can watch it add up.
import gpu
import graphics { Grid }
import ./copper { Cell }

// One cell is a quarter of a millimeter square and 1.2 mm thick, so it weighs this much.
const micrograms_per_cell = 672

// Units of copper.
pub data Weight { in_plate: Int = 0, in_bath: Int = 0 }

// The weights count each of these cells once, and have its copper on the side where it is.
spec fn accounts_for(weights: [Weight], cells: [Cell]) -> Bool {
  weights.sum(it => it.in_plate) == cells.sum(cell => cell.metal)
    and weights.sum(it => it.in_bath) == cells.sum(cell => cell.spent_film + cell.spent_bath)
}

// The GPU adds up each row, which leaves only a short list to read back.
pub fn weigh_rows(cells: Grid<Cell>) -> gpu.Buffer<Weight> {
  claim accounts_for(result.items(), cells.cells.items())

  rows = gpu.Buffer.filled_by(cells.height, y => weigh_row(cells, y))
  prove every y in 0..=cells.height {
    accounts_for(rows.items()[..y], cells.cells.items()[..y * cells.width])
  }

  rows
}

fn weigh_row(cells: Grid<Cell>, y: Int) -> Weight {
  spec start = y * cells.width
  claim if 0 <= y < cells.height {
    accounts_for([result], cells.cells.items()[start..start + cells.width])
  }

  var row = Weight {}
  for x in 0..cells.width {
    cell = cells.at(x, y)
    row.in_plate += cell.metal
    row.in_bath += cell.spent_film + cell.spent_bath
  }

  row
}

// Milligrams. The two parts always make the total, even after rounding.
pub data Reading { plate: Int, bath: Int, total: Int }

pub fn reading(rows: [Weight]) -> Reading {
  spec in_bath = rows.sum(row => row.in_bath)
  spec in_plate = rows.sum(row => row.in_plate)

  // The total doesn't depend on how the copper is split, so rounding can't make it flicker.
  claim result.total == (in_plate + in_bath) * 672 / 60_000_000
  claim result.bath == in_bath * 672 / 60_000_000
  claim result.plate + result.bath == result.total

  bath = milligrams(rows.sum(row => row.in_bath))
  total = milligrams(rows.sum(row => row.in_plate + row.in_bath))
  Reading { plate: total - bath, bath, total }
}

fn milligrams(units: Int) -> Int { units * micrograms_per_cell / (copper.thickness * 1_000) }

pub fn in_grams(mg: Int) -> Text { "{mg / 1_000}.{(mg % 1_000).zero_pad(3)} g" }
