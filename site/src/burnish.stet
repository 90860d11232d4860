// A burnisher takes no copper off the plate. It presses the high metal under it into the low, so
// pits and lines get shallower, and what was around them sinks a little. The sides of that dish are
// kept too gentle to hold ink, so deep work only goes once it has been rubbed widely.
import gpu
import graphics { Extent, Grid }
import ./copper { Cell, Copper, Share, all_copper, copper_in, whole }
import ./grids { is_same_size }
import ./leeway { Leeway }
import ./patch
import ./rag
import ./strokes { Stroke }

// ## Dabs

// Places count in sixteenths of a cell.
const fineness = 16

pub type Place = i32 where -1_000_000 <= it <= 1_000_000

// One press of the burnisher, by where its middle is.
pub data Dab { x: Place, y: Place }

// A dab reaches just under 12 cells, so that rounding its place can't take it outside the track.
// That fits in a square patch of 24 cells.
const reach = 191
const side = 24
const patch_size = side * side

// The tool is rounded, so it presses less and less from halfway out to its edge.
const full_pressure = 32
const roundness = reach * reach * 3 / 4 / full_pressure

type Pressure = i32 where 0 <= it <= full_pressure

// Whether the cell in column x and row y is under the tool.
pub fn Dab.covers(self, x: Int, y: Int) -> Bool { @pressure(x, y) > 0 }

// Whether it's in the dab's patch, or at most `margin` cells outside it.
pub fn Dab.is_near(self, x: Int, y: Int, margin: u8) -> Bool {
  @left() - margin <= x < @left() + side + margin and @top() - margin <= y < @top() + side + margin
}

pub type Row = Int where 0 <= it <= 16_384

// Where the rows that have such cells begin and end. A quick hand makes hundreds of dabs in a
// second, which is too many to loop over the whole plate for.
pub fn Dab.rows(self, margin: u8, height: Extent) -> (Row, Row) {
  (Int(@top() - margin).clamp(0, height), Int(@top() + side + margin).clamp(0, height))
}

fn Dab.left(self) -> i32 { (@x + fineness / 2).floor_div(fineness) - side / 2 }

fn Dab.top(self) -> i32 { (@y + fineness / 2).floor_div(fineness) - side / 2 }

fn Dab.pressure(self, x: Int, y: Int) -> Pressure {
  claim (result > 0) == is_under(self, x, y)

  if not @is_near(x, y, 0) { return 0 }
  across = i32(x) * fineness + fineness / 2 - @x
  down = i32(y) * fineness + fineness / 2 - @y
  prove -200 <= across <= 200 and -200 <= down <= 200
  prove 0 <= across * across <= 40_000 and 0 <= down * down <= 40_000
  inside = max(reach * reach - across * across - down * down, 0)
  min((inside + roundness - 1) / roundness, full_pressure)
}

// The middle of the cell is within 12 cells of the dab's, less a sixteenth. This has its own
// numbers, so that a slip in the tool's can't change it too.
pub spec fn is_under(dab: Dab, x: Int, y: Int) -> Bool {
  (across, down) = (16 * x + 8 - dab.x, 16 * y + 8 - dab.y)
  -191 < across < 191 and -191 < down < 191 and across * across + down * down < 191 * 191
}

// The burnisher dabs each time that it has gone this many cells, however many moves that took. If
// each move had its own effect, a slow hand's would be rounded away.
const spacing: F32 = 4

// `to_go` is how far it still has to move before its next dab.
pub type Burnisher { to_go: F32 = spacing / 2 }

pub fn Burnisher.new() -> Burnisher { Burnisher {} }

pub fn Burnisher.follow(edit self, stroke: Stroke) -> List<Dab> {
  length = stroke.length()
  var dabs = List<Dab>()
  while @to_go < length {
    at = stroke.from.mix(stroke.to, @to_go / length)
    dabs.push(Dab { x: to_place(at.x), y: to_place(at.y) })
    @to_go += spacing
  }

  @to_go -= length
  dabs
}

fn to_place(cells: F32) -> Place {
  i32((cells * fineness).round().to_int_clamped(-1_000_000, 1_000_000))
}

// ## Leveling

// Each unit of pressure takes a cell one part in this many of the way to the average.
const stiffness = 400

// The metal that each cell of a dab's patch gains, row by row.
type Gains = [Gain; patch_size]
type Gain = i32 where -copper.thickness <= it <= copper.thickness

// Only the metal under the dab has changed. Each cell has come toward one height, and not past it.
spec fn is_leveled(now: Grid<Cell>, before: Grid<Cell>, dab: Dab, height: Int) -> Bool {
  every y in 0..before.height {
    every x in 0..before.width {
      (cell, was) = (now.at(x, y), before.at(x, y))
      cell == Cell { ..was, metal: cell.metal }
        and (cell == was or is_under(dab, x, y))
        and is_toward(cell.metal - was.metal, height - was.metal)
    }
  }
}

pub spec fn is_toward(moved: Int, way: Int) -> Bool { min(way, 0) <= moved <= max(way, 0) }

spec fn is_level_at(cells: Grid<Cell>, dab: Dab, metal: Int) -> Bool {
  every y in 0..cells.height {
    every x in 0..cells.width { cells.at(x, y).metal == metal or not is_under(dab, x, y) }
  }
}

spec fn has_same_metal(now: Grid<Cell>, before: Grid<Cell>) -> Bool {
  every y in 0..before.height {
    every x in 0..before.width { now.at(x, y).metal == before.at(x, y).metal }
  }
}

pub fn level(edit cells: Grid<Cell>, dab: Dab) {
  claim is_same_size(cells, old cells) and copper_in(cells) == copper_in(old cells)
  claim is_leveled(cells, old cells, dab, average(old cells, dab))

  // Whites stay white, under the dab and around it.
  claim rag.is_no_darker(cells, old cells)

  // Metal that's level already gets no mark.
  claim every metal: Copper {
    if is_level_at(old cells, dab, metal) { has_same_metal(cells, old cells) }
  }

  // What one cell gains depends on all the others, so one thread works out the whole patch.
  leeways = leeway.of_patch(cells, dab.left(), dab.top())
  planned = gpu.Buffer.filled_by(1, _ => plan(cells, dab, leeways.items()))
  prove identical(planned.items()[0], plan(cells, dab, leeways.items()))
  add_gains(edit cells, dab, planned)
  proof leeway.keeps_whites(cells, old cells, average(old cells, dab))

  spec gains = planned.items()[0][..].map(gain => Int(gain))
  prove every k in 0..patch_size {
    (x, y) = (dab.left() + k % side, dab.top() + k / side)
    gains[k] == 0 or (0 <= x < cells.width and 0 <= y < cells.height)
  }

  // On level metal no cell would gain, or none would lose, and the gains add up to zero.
  prove every metal: Copper {
    if is_level_at(old cells, dab, metal) { gains.all(it => it >= 0) or gains.all(it => it <= 0) }
  }

  prove if gains.all(it => it >= 0) or gains.all(it => it <= 0) { gains.all(it => it == 0) }
  proof patch.all_is_added(
    (old cells).cells.items().map(all_copper),
    cells.cells.items().map(all_copper),
    cells.width,
    cells.height,
    gains,
    dab.left(),
    dab.top(),
  )
}

spec fn gain_at(gains: Gains, dab: Dab, x: Int, y: Int) -> Int {
  (across, down) = (x - dab.left(), y - dab.top())
  if 0 <= across < side and 0 <= down < side { gains[down * side + across] } else { 0 }
}

fn add_gains(edit cells: Grid<Cell>, dab: Dab, planned: gpu.Buffer<Gains>) {
  proved require planned.size == 1 and every y in 0..cells.height {
    every x in 0..cells.width {
      0 <= cells.at(x, y).metal + gain_at(planned.items()[0], dab, x, y) <= copper.thickness
    }
  }

  claim is_same_size(cells, old cells) and every y in 0..cells.height {
    every x in 0..cells.width {
      (cell, was) = (cells.at(x, y), old cells.at(x, y))
      cell == Cell { ..was, metal: cell.metal }
        and cell.metal == was.metal + gain_at(planned.items()[0], dab, x, y)
    }
  }

  (top, bottom) = dab.rows(0, cells.height)
  width = cells.width
  cells.cells.edit_items((edit all) => {
    add_to_rows(edit all[top * width..bottom * width], width, top, dab, planned.items())
  })
}

fn add_to_rows(edit rows: [Cell], width: Extent, top: Row, dab: Dab, planned: [Gains]) {
  proved require planned.size == 1 and every k, cell in rows {
    0 <= cell.metal + gain_at(planned[0], dab, k % width, top + k / width) <= copper.thickness
  }

  claim every k, was in old rows {
    rows[k] == Cell { ..was, metal: rows[k].metal }
      and rows[k].metal == was.metal + gain_at(planned[0], dab, k % width, top + k / width)
  }

  gpu.each(edit rows, (k, edit cell) => {
    (x, y) = (k % width, top + k / width)
    if dab.is_near(x, y, 0) {
      cell.metal += planned[0][(y - dab.top()) * side + x - dab.left()]
    }
  })
}

// The metal of one cell of the patch, and how hard it's pressed. Past the plate's edge, it isn't.
inline fn spot_at(cells: Grid<Cell>, dab: Dab, k: Int) -> (Copper, Pressure) {
  (x, y) = (dab.left() + i32(k % side), dab.top() + i32(k / side))
  is_on_plate = 0 <= x < cells.width and 0 <= y < cells.height
  (cells.at(x, y).metal, if is_on_plate { dab.pressure(x, y) } else { 0 })
}

// The average of the metal that's pressed, where a cell counts for more if it's pressed harder.
fn average(cells: Grid<Cell>, dab: Dab) -> Copper {
  var total: i32 = 0, weight: i32 = 0
  for k in 0..patch_size {
    invariant 0 <= weight <= k * full_pressure and 0 <= total <= weight * copper.thickness

    (metal, pressure) = spot_at(cells, dab, k)
    (total, weight) = (total + metal * pressure, weight + pressure)
  }

  total / max(weight, 1)
}

// Each cell goes part of the way to the average, if it has the leeway. That's rounded up, or the
// many cells around one small pit would each have nothing to spare for it.
fn plan(cells: Grid<Cell>, dab: Dab, leeways: [Leeway]) -> Gains {
  require leeways.size == patch_size
  claim never panics
  claim result[..].sum(gain => Int(gain)) == 0
  claim every k in 0..patch_size {
    (metal, pressure) = spot_at(cells, dab, k)
    is_toward(result[k], average(cells, dab) - metal) and (result[k] == 0 or pressure > 0)
  }

  claim every k, it in leeways { -it.down <= result[k] <= it.up }
  claim every y in 0..cells.height {
    every x in 0..cells.width {
      gain = gain_at(result, dab, x, y)
      is_toward(gain, average(cells, dab) - cells.at(x, y).metal)
        and (gain == 0 or is_under(dab, x, y))
    }
  }

  goal = average(cells, dab)
  var gains: Gains = [0; patch_size]
  for k in 0..patch_size {
    (metal, pressure) = spot_at(cells, dab, k)
    pull = (goal - metal) * pressure
    wanted = (if pull > 0 { pull + stiffness - 1 } else { pull - stiffness + 1 }) / stiffness
    gains[k] = wanted.clamp(-leeways[k].down, leeways[k].up)
  }

  balanced(shared_out(gains))
}

// If there's less metal to spare than is wanted, or less room for it, every cell gets the same
// share of its move. That's rounded up too.
fn shared_out(wanted: Gains) -> Gains {
  claim every k in 0..patch_size { is_toward(result[k], wanted[k]) }

  var room: i32 = 0, spare: i32 = 0
  for k in 0..patch_size {
    (room, spare) = (room + max(wanted[k], 0), spare + max(-wanted[k], 0))
  }

  (rising, sinking) = (share_of(spare, room), share_of(room, spare))
  var gains = wanted
  for k in 0..patch_size {
    it = wanted[k]
    gains[k] = (if it > 0 { it * rising + whole - 1 } else { it * sinking - whole + 1 }) / whole
  }

  gains
}

fn share_of(part: i32, total: i32) -> Share {
  i32((Int(part) * whole).ceil_div(max(total, 1)).clamp(0, whole))
}

// Rounding leaves the gains a little more or less than the losses, so the greater are cut back.
fn balanced(wanted: Gains) -> Gains {
  claim result[..].sum(gain => Int(gain)) == 0
  claim every k in 0..patch_size { is_toward(result[k], wanted[k]) }

  var gains = wanted, excess: i32 = 0
  for k in 0..patch_size {
    invariant excess == wanted[..k].sum(gain => Int(gain))

    excess += wanted[k]
  }

  for k in 0..patch_size {
    invariant excess == gains[..].sum(gain => Int(gain))
    invariant every j in 0..k {
      (excess <= 0 or gains[j] <= 0) and (excess >= 0 or gains[j] >= 0)
    }

    cut = wanted[k].clamp(min(excess, 0), max(excess, 0))
    (gains[k], excess) = (wanted[k] - cut, excess - cut)
  }

  gains
}
