// The etcher's tools, and the strokes that they make. Places are measured in cells, from the
// plate's top left corner.
import gpu
import graphics { Grid }
import shading { Vec2, random, saturate, vec2 }
import ./copper { Share, whole }

pub table Tool | label: Str  | radius: F32 {
  needle       | "Needle"    | 0.65
  comb         | "Comb"      | 12.0
  roulette     | "Roulette"  | 14.0
  scraper      | "Scraper"   | 13.0
  brush        | "Stop out"  | 18.0
  feather      | "Feather"   | 36.0
  rag          | "Rag"       | 80.0
  roller       | "Roller"    | 75.0
  burnisher    | "Burnisher" | 12.0
}

// The brushes that stop out, by how many cells wide they paint.
pub table Brush | width: Int {
  fine          | 4
  small         | 12
  medium        | 36
  broad         | 100
}

pub fn Brush.radius(self) -> F32 { F32(@width) / 2 }

// A plate gives each stroke its own `number`, so that the roulette's holes fall afresh each time.
pub data Stroke { tool: Tool, from: Vec2, to: Vec2, radius: F32, number: u32 = 0 }

pub fn Tool.stroke(self, from: Vec2, to: Vec2) -> Stroke {
  Stroke { tool: self, from, to, radius: @radius }
}

pub fn Stroke.length(self) -> F32 { (@to - @from).length() }

// How far a place is from the path of the tool's center.
pub fn Stroke.distance_to(self, at: Vec2) -> F32 {
  path = @to - @from
  along = saturate((at - @from).dot(path) / max(path.length_squared(), 0.0001))
  (at - @from - path * along).length()
}

// Calls `mark` for each stroke that comes near each cell, in the strokes' order.
pub inline fn apply<T: Plain>(
  edit grid: Grid<T>,
  strokes: [Stroke],
  mark: pure fn(Int, Int, Stroke, edit T),
) {
  // Strokes that follow each other are close together, so most cells can skip a whole batch.
  for batch in strokes.chunks(48) {
    (low, high) = bounds(batch)
    uploaded = gpu.Buffer.of(batch)
    grid.update((x, y, edit cell) => {
      at = center_of(x, y)
      if at.x < low.x or at.y < low.y or at.x > high.x or at.y > high.y { return }
      for stroke in uploaded.items() {
        if stroke.distance_to(at) < stroke.radius + 1 { mark(x, y, stroke, edit cell) }
      }
    })
  }
}

fn bounds(strokes: [Stroke]) -> (Vec2, Vec2) {
  var low = vec2(1e9, 1e9), high = vec2(-1e9, -1e9)
  for stroke in strokes {
    low = low.min(stroke.from.min(stroke.to) - (stroke.radius + 1))
    high = high.max(stroke.from.max(stroke.to) + (stroke.radius + 1))
  }

  (low, high)
}

pub fn center_of(x: Int, y: Int) -> Vec2 { vec2(F32(x) + 0.5, F32(y) + 0.5) }

// A number from 0.0 to 1.0 that's always the same for a cell and a seed.
pub fn speck(x: Int, y: Int, seed: u32) -> F32 {
  random(Int(u32.wrap(x) +% u32.wrap(y) *% 4099 +% seed *% 16_777_259))
}

// The rules count in whole numbers, so this is where a tool's shape is rounded for them.
pub fn to_share(fraction: F32) -> Share { i32((fraction * whole).to_int_clamped(0, whole)) }
