// Ink is rolled over the whole plate, and a rag takes off whatever it can reach. The rag rides on
// the high metal and sags between, so it skims over a fine groove and scoops out a broad hollow.
import gpu
import graphics { Grid }
import shading { Vec2, exp, noise, saturate, smoothstep, vec2 }
import ./burnish { Dab, Row, is_under }
import ./copper { Cell, Copper }
import ./plate { is_same_size }
import ./strokes { Stroke, center_of }

// Ink is measured by its depth, in the units that metal is. The roller leaves this much on top.
pub const coat = 5_000

// Even polished copper keeps this faint film.
pub const plate_tone = 70

// A rag that's held up some cells away sags by this much times the square of the distance.
const sag = 130

// The distances at which the rag feels for something to ride on, and the directions.
const spans: [i32; 6] = [1, 2, 3, 5, 8, longest_span]
const longest_span = 12

const directions: [(i32, i32); 8] = [
  (1, 0), (1, 1), (0, 1), (-1, 1), (-1, 0), (-1, -1), (0, -1), (1, -1),
]

pub type Amount = i32 where 0 <= it <= copper.thickness + coat

// One small move of the rag takes far less than a unit of ink, so wiping counts in parts this fine.
const parts = 1_048_576

type FineShare = Int where 0 <= it <= parts
pub type Fraction = i32 where 0 <= it < parts

// The rag presses hardest all along a move. Shorter moves than this are given a track this long, or
// they'd press on less of the plate and wipe less.
const shortest_track: F32 = 4

// `held` is how much of a cell's ink lies too low for the rag. `worn` is what the rag has already
// taken of the next unit to go.
pub data Ink { amount: Amount = 0, held: Amount = 0, worn: Fraction = 0 }

// The ink of a plate that has just been cleaned.
pub fn clean(cells: Grid<Cell>) -> Grid<Ink> {
  claim is_cleaned(result, cells)

  var inks = Grid.filled(cells.width, cells.height, Ink {})
  inks.update((x, y, edit ink) => { ink.held = hold_at(cells, x, y) })
  inks
}

// Follows a dab that has just leveled `cells`. The rag rides on metal from afar, so the cells
// around the dab hold a new amount too, but only those under it have their loose ink rubbed off.
pub fn burnish(edit inks: Grid<Ink>, cells: Grid<Cell>, dab: Dab) {
  proved require is_same_size(inks, cells)
  claim is_same_size(inks, cells) and is_rubbed(inks, old inks, cells, dab)

  (top, bottom) = dab.rows(longest_span, cells.height)
  inks.cells.edit_items((edit all) => {
    burnish_rows(edit all[top * cells.width..bottom * cells.width], cells, top, dab)
  })
}

// Under the dab, a cell keeps just as much of its ink as it now holds. No other's ink has changed.
spec fn is_rubbed(now: Grid<Ink>, before: Grid<Ink>, cells: Grid<Cell>, dab: Dab) -> Bool {
  every y in 0..cells.height {
    every x in 0..cells.width {
      (ink, was) = (now.at(x, y), before.at(x, y))
      if is_under(dab, x, y) {
        ink.amount == min(was.amount, ink.held) and is_fair_hold(ink.held - 70, cells, x, y)
      } else {
        ink.amount == was.amount
      }
    }
  }
}

fn burnish_rows(edit rows: [Ink], cells: Grid<Cell>, top: Row, dab: Dab) {
  claim every k, was in old rows {
    rows[k] == burnished(was, cells, k % cells.width, top + k / cells.width, dab)
  }

  gpu.each(edit rows, (k, edit ink) => {
    ink = burnished(ink, cells, k % cells.width, top + k / cells.width, dab)
  })
}

inline fn burnished(ink: Ink, cells: Grid<Cell>, x: Size, y: Size, dab: Dab) -> Ink {
  if not dab.is_near(x, y, longest_span) { return ink }
  held = hold_at(cells, x, y)
  Ink { ..ink, held, amount: if dab.covers(x, y) { min(ink.amount, held) } else { ink.amount } }
}

fn hold_at(cells: Grid<Cell>, x: Size, y: Size) -> Amount {
  max(cells.at(x, y).depth() - rag_depth(cells, x, y), 0) + plate_tone
}

pub spec fn is_cleaned(inks: Grid<Ink>, cells: Grid<Cell>) -> Bool {
  inks.width == cells.width and inks.height == cells.height and every y in 0..cells.height {
    every x in 0..cells.width {
      inks.at(x, y).amount == 0 and is_fair_hold(inks.at(x, y).held - 70, cells, x, y)
    }
  }
}

// What a cell may hold against the rag, on top of the plate's tone of 70. This has its own numbers,
// so that a slip in the rag's can't change it too.
spec fn is_fair_hold(held: Int, cells: Grid<Cell>, x: Size, y: Size) -> Bool {
  metal = cells.at(x, y).metal

  // A fine groove stays full to within 260 units of its rim, whichever way it runs.
  is_rich = every dy in -1..=1 {
    every dx in -1..=1 { held >= cells.at(x + dx, y + dy).metal - metal - 260 }
  }

  // A hollow keeps nothing where the rag can sag to its floor, or where it has no rim within 12
  // cells.
  is_broad = every dy in -12..=12 {
    every dx in -12..=12 {
      cells.at(x + dx, y + dy).metal - metal <= (dx * dx + dy * dy) * 130
    }
  }

  0 <= held <= copper.thickness - metal and is_rich and (held == 0 or not is_broad)
}

// How far below the plate's first surface the rag gets, in column x and row y.
fn rag_depth(cells: Grid<Cell>, x: Size, y: Size) -> Copper {
  claim is_fair_hold(cells.at(x, y).depth() - result, cells, x, y)

  var reached = cells.at(x, y).depth()
  for span in spans {
    for (across, down) in directions {
      (dx, dy) = (across * span, down * span)
      reached = min(reached, cells.at(x + dx, y + dy).depth() + (dx * dx + dy * dy) * sag)
    }
  }

  reached
}

// Takes a share of the loose ink.
pub fn Ink.wipe(edit self, share: FineShare) {
  claim @held == old @held

  // The rag never adds ink, and never pulls out what a groove holds.
  claim min(old @amount, @held) <= @amount <= old @amount

  // It takes exactly its share of the rest, so nothing is lost to rounding from move to move.
  spec was_loose = max(old @amount - old @held, 0)
  claim (old @amount - @amount) * 1_048_576 + @worn - old @worn == was_loose * share

  taken = Int(max(@amount - @held, 0)) * share + @worn
  (@amount, @worn) = (@amount - i32(taken / parts), i32(taken % parts))
}

// Changes the ink in column x and row y, if the stroke touches it.
pub fn Ink.mark(edit self, x: Int, y: Int, stroke: Stroke, depth: Copper) {
  at = center_of(x, y)
  if stroke.tool == :rag {
    @wipe((rubbing(stroke, at) * parts).to_int_clamped(0, parts))
  } else if is_rolled(stroke, at) {
    // Where the plate is bitten right through, there's nothing for ink to lie on.
    @amount = if depth == copper.thickness { 0 } else { depth + coat }
    @worn = 0
  }
}

// A roller's track has square ends. It has no heading until it moves, and so no track.
fn is_rolled(stroke: Stroke, at: Vec2) -> Bool {
  heading = (stroke.to - stroke.from).normalize_or_zero()
  heading != Vec2.zero()
    and stroke.distance_to(at) < stroke.radius
    and heading.dot(stroke.from - at) < 10
    and heading.dot(at - stroke.to) < 10
}

// The share of loose ink that a stroke of the rag takes. It goes by how far the rag has moved, so a
// slow hand wipes as much as a quick one, and the weave leaves streaks along the way.
fn rubbing(stroke: Stroke, at: Vec2) -> F32 {
  heading = (stroke.to - stroke.from).normalize_or_zero()
  overhang = heading * (max(shortest_track - stroke.length(), 0) / 2)
  track = Stroke { ..stroke, from: stroke.from - overhang, to: stroke.to + overhang }
  pressure = smoothstep(stroke.radius, stroke.radius * 0.2, track.distance_to(at))
  weave = noise(vec2(heading.cross(at - stroke.from) * 0.4, 0.5))
  travel = min(stroke.length() / stroke.radius, 1.2)
  saturate(1 - exp(-pressure * travel * (1.3 + weave * 0.9)))
}
