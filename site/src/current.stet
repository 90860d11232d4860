// The currents in the bath: a slow wander, and the eddies that a feather leaves.
import gpu
import graphics { Extent, Grid }
import shading { Vec2, exp, noise, vec2 }
import ./copper { whole }
import ./strokes { Stroke, center_of }

// Currents are smooth, so they're worked out on a grid whose points are this many cells apart.
const spacing = 12

// The largest share of a cell's bath that may leave it in one trade.
const fastest: F32 = 0.45

// The liquid flows along the contours of `heights`, so that it doesn't pile up anywhere. `eddies`
// is the part of them that the feather has made.
pub type Current {
  size: Vec2,
  eddies: Grid<F32>,
  heights: Grid<F32>,
  velocities: Grid<Vec2>,
  time: F32 = 0,
}

pub fn Current.new(width: Extent, height: Extent) -> Current {
  (columns, rows) = (width.ceil_div(spacing), height.ceil_div(spacing))
  Current {
    size: vec2(F32(columns), F32(rows)) * spacing,
    eddies: Grid.filled(columns, rows, F32(0)),
    heights: Grid.filled(columns, rows, F32(0)),
    velocities: Grid.filled(columns, rows, Vec2.zero()),
  }
}

// Each part is the share of the bath that moves that way in one trade.
pub inline fn Current.velocity_at(self, at: Vec2) -> Vec2 {
  @velocities.sample(at / @size, (a, b, t) => a.mix(b, t))
}

// The share of the bath, in 256ths, that flows between two places that are `width` cells apart. The
// heights are rounded first, so that what flows into any square is just what flows out of it.
pub inline fn Current.flow_between(self, left: Vec2, right: Vec2, width: F32) -> Int {
  @level_at(right, width) - @level_at(left, width)
}

inline fn Current.level_at(self, at: Vec2, width: F32) -> Int {
  (@heights.sample(at / @size, (a, b, t) => a + (b - a) * t) * whole / width).round()
    .to_int_clamped(-1_000_000, 1_000_000)
}

// Pushes the liquid along a stroke, which sets an eddy turning on each side of it.
pub fn Current.stir(edit self, stroke: Stroke) {
  push = (stroke.to - stroke.from).normalize_or_zero() * (min(stroke.length(), 30) * 0.006)
  @eddies.update((x, y, edit eddy) => {
    offset = center_of(x, y) * spacing - stroke.to
    eddy += push.cross(offset) * exp(-offset.length_squared() / (stroke.radius * stroke.radius * 2))
  })
}

// Moves on by two steps of the bath, one along the rows and one down the columns.
pub fn Current.step(edit self) {
  @time += 0.006
  @eddies.update((_, _, edit eddy) => { eddy *= 0.97 })
  slow_down(edit @eddies)

  (size, time) = (@size, @time)
  @heights.update((x, y, edit it) => { it = height(@eddies, x, y, size, time) })
  slow_down(edit @heights)

  @velocities.update((x, y, edit velocity) => {
    down = @heights.at(x, y + 1) - @heights.at(x, y - 1)
    across = @heights.at(x + 1, y) - @heights.at(x - 1, y)
    velocity = vec2(down, -across) / (2 * spacing)
  })
}

// Lowers all the heights alike, until none of their currents is too fast. Slowing just the fast
// ones would make the liquid pile up behind them.
fn slow_down(edit heights: Grid<F32>) {
  share = gpu.Buffer.filled_by(1, _ => fastest / max(top_speed(heights), fastest))
  heights.update((_, _, edit it) => { it *= share.items()[0] })
}

fn top_speed(heights: Grid<F32>) -> F32 {
  var steepest: F32 = 0
  for y in 0..heights.height {
    for x in 0..heights.width {
      slope = vec2(heights.at(x + 1, y), heights.at(x, y + 1)) - heights.at(x, y)
      steepest = max(steepest, slope.max_abs_component())
    }
  }

  steepest / spacing
}

// The height is level around the sides of the tray, so nothing flows into them. That's exact if the
// plate's sides are multiples of the spacing, as the bench's are.
inline fn height(eddies: Grid<F32>, x: Int, y: Int, size: Vec2, time: F32) -> F32 {
  at = center_of(x, y) * spacing
  inside = ((at.min(size - at) - spacing / 2) / 45).map(it => 1 - exp(-max(it, 0)))
  wander =
    (noise(at / 170 + vec2(time, 3)) - 0.5) * 52 + (noise(at / 60 + vec2(9, time * 2)) - 0.5) * 11
  (wander + eddies.at(x, y)) * inside.x * inside.y
}
