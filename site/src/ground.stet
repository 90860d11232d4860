// The grounds that can be laid on a plate, and where the grains fall when it's dusted with rosin.
import graphics { Extent, Grid }
import shading { Vec2, direction, floor, random, vec2 }
import ./strokes { center_of, speck }

// `spacing` is how many cells there are from one grain to the next. Fine grains often touch, so
// coarse ones need over twice their spacing to be about twice as wide.
pub table Ground | label: Str     | spacing: F32 {
  wax            | "Wax"          | 0.0
  fine_rosin     | "Fine rosin"   | 2.9
  coarse_rosin   | "Coarse rosin" | 6.2
}

// The ground that was last laid, and whether it has had any time in the bath.
pub data Laid { ground: Ground = :wax, is_dipped: Bool = false }

// A grain covers the places that are at most this share as far from its middle as from any other's,
// which comes to half of the metal.
const spread: F32 = 0.655

// Which cells the grains of one dusting cover. Each seed gives another.
pub fn dust(width: Extent, height: Extent, rosin: Ground, seed: u32) -> Grid<Bool> {
  claim result.width == width and result.height == height

  turn = direction(0.3 + random(seed)) / rosin.spacing
  var grains = Grid.filled(width, height, false)
  grains.update((x, y, edit it) => { it = is_in_grain(center_of(x, y).rotate(turn), seed) })
  grains
}

// One grain falls anywhere in each square of a slanting lattice, and spreads until it's near its
// neighbors. Grains that fell wholly at random would clump, and print blotches.
fn is_in_grain(at: Vec2, seed: u32) -> Bool {
  var nearest: F32 = 9, next: F32 = 9
  for k in 0..9 {
    square = at.map(floor) + vec2(F32(k % 3 - 1), F32(k / 3 - 1))
    (u, v) = (square.x.to_int_clamped(-32_768, 32_768), square.y.to_int_clamped(-32_768, 32_768))
    middle = square + vec2(speck(u, v, seed *% 2), speck(u, v, seed *% 2 +% 1))
    distance = (middle - at).length()
    (nearest, next) = (min(nearest, distance), min(next, max(nearest, distance)))
  }

  nearest < next * spread
}
