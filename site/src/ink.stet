// Ink is rolled over the whole plate, and a rag takes off whatever it can reach.
import graphics { Grid }
import shading { Vec2, exp, noise, saturate, smoothstep, vec2 }
import ./copper { Cell, Copper }
import ./rag { is_fair_hold }
import ./strokes { Stroke, center_of }

// Ink is measured by its depth, in the units that metal is. The roller leaves this much on top.
pub const coat = 5_000

// Even polished copper keeps this faint film.
pub const plate_tone = 70

pub type Amount = i32 where 0 <= it <= copper.thickness + coat

// One small move of the rag takes far less than a unit of ink, so wiping counts in parts this fine.
const parts = 1_048_576

type FineShare = Int where 0 <= it <= parts
pub type Fraction = i32 where 0 <= it < parts

// The rag presses hardest all along a move. Shorter moves than this are given a track this long, or
// they'd press on less of the plate and wipe less.
const shortest_track: F32 = 4

// `held` is how much of a cell's ink lies too low for the rag. `worn` is what the rag has already
// taken of the next unit to go.
pub data Ink { amount: Amount = 0, held: Amount = 0, worn: Fraction = 0 }

// The ink of a plate that has just been cleaned.
pub fn clean(cells: Grid<Cell>) -> Grid<Ink> {
  claim is_cleaned(result, cells)

  var inks = Grid.filled(cells.width, cells.height, Ink {})
  inks.update((x, y, edit ink) => { ink.held = hold_at(cells, x, y) })
  inks
}

pub fn hold_at(cells: Grid<Cell>, x: Size, y: Size) -> Amount { rag.hold(cells, x, y) + plate_tone }

pub spec fn is_cleaned(inks: Grid<Ink>, cells: Grid<Cell>) -> Bool {
  inks.width == cells.width and inks.height == cells.height and every y in 0..cells.height {
    every x in 0..cells.width {
      held = inks.at(x, y).held - 70
      inks.at(x, y).amount == 0
        and held == rag.hold(cells, x, y)
        and is_fair_hold(held, cells, x, y)
    }
  }
}

// Takes a share of the loose ink.
pub fn Ink.wipe(edit self, share: FineShare) {
  claim @held == old @held

  // The rag never adds ink, and never pulls out what a groove holds.
  claim min(old @amount, @held) <= @amount <= old @amount

  // It takes exactly its share of the rest, so nothing is lost to rounding from move to move.
  spec was_loose = max(old @amount - old @held, 0)
  claim (old @amount - @amount) * 1_048_576 + @worn - old @worn == was_loose * share

  taken = Int(max(@amount - @held, 0)) * share + @worn
  (@amount, @worn) = (@amount - i32(taken / parts), i32(taken % parts))
}

// Changes the ink in column x and row y, if the stroke touches it.
pub fn Ink.mark(edit self, x: Int, y: Int, stroke: Stroke, depth: Copper) {
  at = center_of(x, y)
  if stroke.tool == :rag {
    @wipe((share_wiped(stroke, at) * parts).to_int_clamped(0, parts))
  } else if is_rolled(stroke, at) {
    // Where the plate is bitten right through, there's nothing for ink to lie on.
    @amount = if depth == copper.thickness { 0 } else { depth + coat }
    @worn = 0
  }
}

// A roller's track has square ends. It has no heading until it moves, and so no track.
fn is_rolled(stroke: Stroke, at: Vec2) -> Bool {
  heading = (stroke.to - stroke.from).normalize_or_zero()
  heading != Vec2.zero()
    and stroke.distance_to(at) < stroke.radius
    and heading.dot(stroke.from - at) < 10
    and heading.dot(at - stroke.to) < 10
}

// The share of loose ink that a stroke of the rag takes. It goes by how far the rag has moved, so a
// slow hand wipes as much as a quick one, and the weave leaves streaks along the way.
fn share_wiped(stroke: Stroke, at: Vec2) -> F32 {
  heading = (stroke.to - stroke.from).normalize_or_zero()
  overhang = heading * (max(shortest_track - stroke.length(), 0) / 2)
  track = Stroke { ..stroke, from: stroke.from - overhang, to: stroke.to + overhang }
  pressure = smoothstep(stroke.radius, stroke.radius * 0.2, track.distance_to(at))
  weave = noise(vec2(heading.cross(at - stroke.from) * 0.4, 0.5))
  travel = min(stroke.length() / stroke.radius, 1.2)
  saturate(1 - exp(-pressure * travel * (1.3 + weave * 0.9)))
}
