// A burnisher takes no copper off the plate. It presses the high metal under it into the low, so
// pits and lines get shallower, and what was around them sinks a little.
import gpu
import graphics { Grid }
import ./copper { Cell }
import ./strokes { Stroke }

// Places count in sixteenths of a cell.
const fineness = 16

pub type Place = i32 where -1_000_000 <= it <= 1_000_000

// One press of the burnisher, by where its middle is.
pub data Dab { x: Place, y: Place }

// A dab reaches just under 12 cells, so that rounding its place can't take it outside the track.
// That fits in a square patch of 24 cells.
const reach = 191
const side = 24
const patch_size = side * side

// The tool is rounded, so it presses less and less from halfway out to its edge.
const full_pressure = 32
const roundness = reach * reach * 3 / 4 / full_pressure

type Pressure = i32 where 0 <= it <= full_pressure

// Each unit of pressure takes a cell one part in this many of the way to the level.
const stiffness = 400

// The metal that each cell of a dab's patch gains, row by row.
type Gains = [i32; patch_size]

// The burnisher dabs each time that it has gone this many cells, however many moves that took. If
// each move had its own effect, a slow hand's would be rounded away.
const spacing: F32 = 4

// `to_go` is how far it still has to move before its next dab.
pub type Burnisher { to_go: F32 = spacing / 2 }

pub fn Burnisher.new() -> Burnisher { Burnisher {} }

pub fn Burnisher.follow(edit self, stroke: Stroke) -> List<Dab> {
  length = stroke.length()
  var dabs = List<Dab>()
  while @to_go < length {
    at = stroke.from.mix(stroke.to, @to_go / length)
    dabs.push(Dab { x: to_place(at.x), y: to_place(at.y) })
    @to_go += spacing
  }

  @to_go -= length
  dabs
}

fn to_place(cells: F32) -> Place {
  i32((cells * fineness).round().to_int_clamped(-1_000_000, 1_000_000))
}

// Whether the cell in column x and row y is under the tool.
pub fn Dab.covers(self, x: i32, y: i32) -> Bool { @pressure(x, y) > 0 }

// Calls `mark` for each cell that's in the dab's patch, or at most `margin` cells outside it. A
// quick hand makes hundreds of dabs in a second, so this only loops over the rows that have any.
pub inline fn Dab.update<T: Plain>(
  self,
  edit grid: Grid<T>,
  margin: i32,
  mark: pure fn(i32, i32, edit T),
) {
  (width, left, right) = (i32(grid.width), @left() - margin, @left() + side + margin)
  top = (@top() - margin).clamp(0, i32(grid.height))
  bottom = (@top() + side + margin).clamp(0, i32(grid.height))
  grid.cells.edit_items((edit all) => {
    gpu.each(edit all[top * width..bottom * width], (k, edit cell) => {
      (x, y) = (i32(k) % width, top + i32(k) / width)
      if left <= x < right { mark(x, y, edit cell) }
    })
  })
}

fn Dab.left(self) -> i32 { (@x + fineness / 2).floor_div(fineness) - side / 2 }

fn Dab.top(self) -> i32 { (@y + fineness / 2).floor_div(fineness) - side / 2 }

fn Dab.pressure(self, x: i32, y: i32) -> Pressure {
  (across, down) = (x * fineness + fineness / 2 - @x, y * fineness + fineness / 2 - @y)
  if across.abs() >= reach or down.abs() >= reach { return 0 }
  inside = max(reach * reach - across * across - down * down, 0)
  min((inside + roundness - 1) / roundness, full_pressure)
}

pub fn level(edit cells: Grid<Cell>, dab: Dab) {
  // What one cell gains depends on all the others, so one thread works out the whole patch.
  planned = gpu.Buffer.filled_by(1, _ => balanced(wished(cells, dab)))
  dab.update(edit cells, 0, (x, y, edit cell) => {
    cell.metal += planned.items()[0][(y - dab.top()) * side + x - dab.left()]
  })
}

// The metal of one cell of the patch, and how hard it's pressed. Past the plate's edge, it isn't.
inline fn spot_at(cells: Grid<Cell>, dab: Dab, k: Int) -> (copper.Copper, Pressure) {
  (x, y) = (dab.left() + i32(k % side), dab.top() + i32(k / side))
  is_on_plate = 0 <= x < cells.width and 0 <= y < cells.height
  (cells.at(x, y).metal, if is_on_plate { dab.pressure(x, y) } else { 0 })
}

// Each cell would go part of the way to the average of those that are pressed. That's rounded up,
// or the many cells around one small pit would each have nothing to spare for it.
fn wished(cells: Grid<Cell>, dab: Dab) -> Gains {
  var total: i32 = 0, weight: i32 = 0
  for k in 0..patch_size {
    (metal, pressure) = spot_at(cells, dab, k)
    (total, weight) = (total + metal * pressure, weight + pressure)
  }

  var gains: Gains = [0; patch_size]
  if weight == 0 { return gains }
  average = total / weight
  for k in 0..patch_size {
    (metal, pressure) = spot_at(cells, dab, k)
    pull = (average - metal) * pressure
    gains[k] = (if pull > 0 { pull + stiffness - 1 } else { pull - stiffness + 1 }) / stiffness
  }

  gains
}

// Rounding leaves the gains a little more or less than the losses, so the greater are cut back.
fn balanced(take gains: Gains) -> Gains {
  var excess: i32 = 0
  for gain in gains { excess += gain }
  for edit gain in gains {
    cut = gain.clamp(min(excess, 0), max(excess, 0))
    (gain, excess) = (gain - cut, excess - cut)
  }

  gains
}
