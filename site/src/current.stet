// The currents in the bath: a slow wander, and the eddies that a feather leaves.
import graphics { Extent, Grid }
import shading { Vec2, exp, noise, vec2 }
import ./strokes { Stroke, center_of }

// Currents are smooth, so they're worked out on a grid whose points are this many cells apart.
const spacing = 12

// The largest share of a cell's bath that may leave it in one trade.
const fastest: F32 = 0.45

// The liquid flows along the contours of a height, so that it doesn't pile up anywhere. `eddies` is
// the part of that height that the feather has made.
pub type Current { size: Vec2, eddies: Grid<F32>, velocities: Grid<Vec2>, time: F32 = 0 }

pub fn Current.new(width: Extent, height: Extent) -> Current {
  (columns, rows) = (width.ceil_div(spacing), height.ceil_div(spacing))
  Current {
    size: vec2(F32(columns), F32(rows)) * spacing,
    eddies: Grid.filled(columns, rows, F32(0)),
    velocities: Grid.filled(columns, rows, Vec2.zero()),
  }
}

// Each part is the share of the bath that moves that way in one trade.
pub inline fn Current.velocity_at(self, at: Vec2) -> Vec2 {
  @velocities.sample(at / @size, (a, b, t) => a.mix(b, t))
}

// Pushes the liquid along a stroke, which sets an eddy turning on each side of it.
pub fn Current.stir(edit self, stroke: Stroke) {
  push = (stroke.to - stroke.from).normalize_or_zero() * (min(stroke.length(), 30) * 0.006)
  @eddies.update((x, y, edit eddy) => {
    offset = center_of(x, y) * spacing - stroke.to
    eddy += push.cross(offset) * exp(-offset.length_squared() / (stroke.radius * stroke.radius * 2))
  })
}

pub fn Current.step(edit self) {
  @time += 0.003
  @eddies.update((_, _, edit eddy) => { eddy *= 0.985 })

  (size, time) = (@size, @time)
  @velocities.update((x, y, edit velocity) => {
    down = height(@eddies, x, y + 1, size, time) - height(@eddies, x, y - 1, size, time)
    across = height(@eddies, x + 1, y, size, time) - height(@eddies, x - 1, y, size, time)
    free = vec2(down, -across) / (2 * spacing)
    velocity = free * (fastest / max(free.max_abs_component(), fastest))
  })
}

// The height is level around the sides of the tray, so nothing flows into them.
inline fn height(eddies: Grid<F32>, x: Int, y: Int, size: Vec2, time: F32) -> F32 {
  at = center_of(x, y) * spacing
  inside = ((at.min(size - at) - spacing / 2) / 45).map(it => 1 - exp(-max(it, 0)))
  wander =
    (noise(at / 170 + vec2(time, 3)) - 0.5) * 52 + (noise(at / 60 + vec2(9, time * 2)) - 0.5) * 11
  (wander + eddies.at(x, y)) * inside.x * inside.y
}
