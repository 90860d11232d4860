// The burnisher works in dabs. This has the shape of one, and where they fall along a stroke.
import graphics { Extent }
import ../strokes { Stroke }
import ./patch { side }

// Places count in sixteenths of a cell.
const fineness = 16

pub type Place = i32 where -1_000_000 <= it <= 1_000_000

// One press of the burnisher, by where its middle is.
pub data Dab { x: Place, y: Place }

// A dab reaches just under 12 cells, so that rounding its place can't take it outside the track.
// That fits in its patch.
const reach = 191

// The tool is rounded, so it presses less and less from halfway out to its edge.
pub const full_pressure = 32
const roundness = reach * reach * 3 / 4 / full_pressure

pub type Pressure = i32 where 0 <= it <= full_pressure

// Whether the cell in column x and row y is under the tool.
pub fn Dab.covers(self, x: Int, y: Int) -> Bool { @pressure(x, y) > 0 }

// Whether it's in the dab's patch, or at most `margin` cells outside it.
pub fn Dab.is_near(self, x: Int, y: Int, margin: u8) -> Bool {
  @left() - margin <= x < @left() + side + margin and @top() - margin <= y < @top() + side + margin
}

pub type Row = Int where 0 <= it <= 16_384

// Where the rows that have such cells begin and end. A quick hand makes hundreds of dabs in a
// second, which is too many to loop over the whole plate for.
pub fn Dab.rows(self, margin: u8, height: Extent) -> (Row, Row) {
  (Int(@top() - margin).clamp(0, height), Int(@top() + side + margin).clamp(0, height))
}

// The corner of its patch.
pub fn Dab.left(self) -> i32 { (@x + fineness / 2).floor_div(fineness) - side / 2 }

pub fn Dab.top(self) -> i32 { (@y + fineness / 2).floor_div(fineness) - side / 2 }

pub fn Dab.pressure(self, x: Int, y: Int) -> Pressure {
  claim (result > 0) == is_under(self, x, y)

  if not @is_near(x, y, 0) { return 0 }
  across = i32(x) * fineness + fineness / 2 - @x
  down = i32(y) * fineness + fineness / 2 - @y
  prove -200 <= across <= 200 and -200 <= down <= 200
  prove 0 <= across * across <= 40_000 and 0 <= down * down <= 40_000
  inside = max(reach * reach - across * across - down * down, 0)
  min((inside + roundness - 1) / roundness, full_pressure)
}

// The middle of the cell is within 12 cells of the dab's, less a sixteenth. This has its own
// numbers, so that a slip in the tool's can't change it too.
pub spec fn is_under(dab: Dab, x: Int, y: Int) -> Bool {
  (across, down) = (16 * x + 8 - dab.x, 16 * y + 8 - dab.y)
  -191 < across < 191 and -191 < down < 191 and across * across + down * down < 191 * 191
}

// ## Along a stroke

// The burnisher dabs each time that it has gone this many cells, however many moves that took. If
// each move had its own effect, a slow hand's would be rounded away.
const spacing: F32 = 4

// `to_go` is how far it still has to move before its next dab.
pub type Burnisher { to_go: F32 = spacing / 2 }

pub fn Burnisher.new() -> Burnisher { Burnisher {} }

pub fn Burnisher.follow(edit self, stroke: Stroke) -> List<Dab> {
  length = stroke.length()
  var dabs = List<Dab>()
  while @to_go < length {
    at = stroke.from.mix(stroke.to, @to_go / length)
    dabs.push(Dab { x: to_place(at.x), y: to_place(at.y) })
    @to_go += spacing
  }

  @to_go -= length
  dabs
}

fn to_place(cells: F32) -> Place {
  i32((cells * fineness).round().to_int_clamped(-1_000_000, 1_000_000))
}
