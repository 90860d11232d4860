// How much metal each cell gains or loses by one dab.
import graphics { Grid }
import ../copper { Cell, Copper, Share, whole }
import ./dab { Dab, Pressure, full_pressure, is_under }
import ./leeway { Leeway }
import ./patch { patch_size, side }
import ./promises { is_toward }

// Each unit of pressure takes a cell one part in this many of the way to the average.
const stiffness = 400

// The metal that each cell of a dab's patch gains, row by row.
pub type Gains = [Gain; patch_size]
type Gain = i32 where -copper.thickness <= it <= copper.thickness

pub spec fn gain_at(gains: Gains, dab: Dab, x: Int, y: Int) -> Int {
  (across, down) = (x - dab.left(), y - dab.top())
  if 0 <= across < side and 0 <= down < side { gains[down * side + across] } else { 0 }
}

// The metal of one cell of the patch, and how hard it's pressed. Past the plate's edge, it isn't.
inline fn spot_at(cells: Grid<Cell>, dab: Dab, k: Int) -> (Copper, Pressure) {
  (x, y) = (dab.left() + i32(k % side), dab.top() + i32(k / side))
  is_on_plate = 0 <= x < cells.width and 0 <= y < cells.height
  (cells.at(x, y).metal, if is_on_plate { dab.pressure(x, y) } else { 0 })
}

// The average of the metal that's pressed, where a cell counts for more if it's pressed harder.
pub fn average(cells: Grid<Cell>, dab: Dab) -> Copper {
  var total: i32 = 0, weight: i32 = 0
  for k in 0..patch_size {
    invariant 0 <= weight <= k * full_pressure and 0 <= total <= weight * copper.thickness

    (metal, pressure) = spot_at(cells, dab, k)
    (total, weight) = (total + metal * pressure, weight + pressure)
  }

  total / max(weight, 1)
}

// Each cell goes part of the way to the average, if it has the leeway. That's rounded up, or the
// many cells around one small pit would each have nothing to spare for it.
pub fn plan(cells: Grid<Cell>, dab: Dab, leeways: [Leeway]) -> Gains {
  require leeways.size == patch_size
  claim never panics
  claim result[..].sum(gain => Int(gain)) == 0
  claim every k in 0..patch_size {
    (metal, pressure) = spot_at(cells, dab, k)
    is_toward(result[k], average(cells, dab) - metal) and (result[k] == 0 or pressure > 0)
  }

  claim every k, it in leeways { -it.down <= result[k] <= it.up }
  claim every y in 0..cells.height {
    every x in 0..cells.width {
      gain = gain_at(result, dab, x, y)
      is_toward(gain, average(cells, dab) - cells.at(x, y).metal)
        and (gain == 0 or is_under(dab, x, y))
    }
  }

  goal = average(cells, dab)
  var gains: Gains = [0; patch_size]
  for k in 0..patch_size {
    (metal, pressure) = spot_at(cells, dab, k)
    pull = (goal - metal) * pressure
    wanted = (if pull > 0 { pull + stiffness - 1 } else { pull - stiffness + 1 }) / stiffness
    gains[k] = wanted.clamp(-leeways[k].down, leeways[k].up)
  }

  balanced(shared_out(gains))
}

// If there's less metal to spare than is wanted, or less room for it, every cell gets the same
// share of its move. That's rounded up too.
fn shared_out(wanted: Gains) -> Gains {
  claim every k in 0..patch_size { is_toward(result[k], wanted[k]) }

  var room: i32 = 0, spare: i32 = 0
  for k in 0..patch_size {
    (room, spare) = (room + max(wanted[k], 0), spare + max(-wanted[k], 0))
  }

  (rising, sinking) = (share_of(spare, room), share_of(room, spare))
  var gains = wanted
  for k in 0..patch_size {
    it = wanted[k]
    gains[k] = (if it > 0 { it * rising + whole - 1 } else { it * sinking - whole + 1 }) / whole
  }

  gains
}

fn share_of(part: i32, total: i32) -> Share {
  i32((Int(part) * whole).ceil_div(max(total, 1)).clamp(0, whole))
}

// Rounding leaves the gains a little more or less than the losses, so the greater are cut back.
fn balanced(wanted: Gains) -> Gains {
  claim result[..].sum(gain => Int(gain)) == 0
  claim every k in 0..patch_size { is_toward(result[k], wanted[k]) }

  var gains = wanted, excess: i32 = 0
  for k in 0..patch_size {
    invariant excess == wanted[..k].sum(gain => Int(gain))

    excess += wanted[k]
  }

  for k in 0..patch_size {
    invariant excess == gains[..].sum(gain => Int(gain))
    invariant every j in 0..k {
      (excess <= 0 or gains[j] <= 0) and (excess >= 0 or gains[j] >= 0)
    }

    cut = wanted[k].clamp(min(excess, 0), max(excess, 0))
    (gains[k], excess) = (wanted[k] - cut, excess - cut)
  }

  gains
}
