// The workbench, and where things lie on it. Places are measured in the plate's cells.
import gpu
import graphics { Fragment, RenderPass }
import shading {
  Camera2d, Quad, Rgb, Rgba, Vec2, black, noise, rgb, saturate, sin, smoothstep, vec2,
}

pub const plate_width = 720
pub const plate_height = 540
pub const plate_size = vec2(plate_width, plate_height)

// Light comes from a window at the top left.
pub const to_window = vec2(-0.6, -0.8)

pub data Box { center: Vec2, half: Vec2 }

pub const plate = Box { center: plate_size / 2, half: plate_size / 2 }

pub fn Box.grown(self, margin: F32) -> Box { Box { center: @center, half: @half + margin } }

pub fn Box.mix(self, other: Box, t: F32) -> Box {
  Box { center: @center.mix(other.center, t), half: @half.mix(other.half, t) }
}

// The distance to the box's outline, with its corners rounded. It's negative inside.
pub fn Box.distance_to(self, at: Vec2, rounding: F32) -> F32 {
  beyond = (at - @center).abs() - @half + rounding
  beyond.max(Vec2.zero()).length() + min(max(beyond.x, beyond.y), 0) - rounding
}

// How squarely the nearest part of the outline faces the window, from -1.0 to 1.0.
pub fn Box.facing(self, at: Vec2, rounding: F32) -> F32 {
  @distance_to(at + to_window, rounding) - @distance_to(at, rounding)
}

// The shadow that the box casts from this height.
pub fn Box.shadow(self, at: Vec2, height: F32) -> Rgba {
  black.with_alpha(
    0.7 * smoothstep(height * 1.5, -height, @distance_to(at + to_window * height, height * 2))
  )
}

// A camera that just fits the box into a picture of this shape.
pub fn Box.camera(self, aspect: F32) -> Camera2d {
  size = vec2(aspect, 1) * (2 * max(@half.y, @half.x / aspect))
  Camera2d { top_left: @center - size / 2, size }
}

pub inline fn Box.paint(self, edit pass: RenderPass, color: pure fn(Fragment, Vec2) -> Rgba) {
  pass.draw_quads(
    gpu.Buffer.of([self]),
    :alpha,
    box => Quad.rectangle(box.center, box.half * 2, 0),
    (pixel, _) => color(pixel, pixel.position_2d()),
  )
}

// How much of a pixel that's `blur` wide is inside an outline that's `distance` away.
pub fn coverage(distance: F32, blur: F32) -> F32 { saturate(0.5 - distance / blur) }

// Lays one color over another, where both may be partly clear.
pub fn over(top: Rgba, under: Rgba) -> Rgba {
  alpha = top.a + under.a * (1 - top.a)
  under.rgb().mix(top.rgb(), top.a / max(alpha, 0.0001)).with_alpha(alpha)
}

pub fn faded(color: Rgba, share: F32) -> Rgba { color.rgb().with_alpha(color.a * share) }

pub fn wood(at: Vec2, uv: Vec2) -> Rgb {
  rings = noise(vec2(at.x * 0.0016, at.y * 0.009)) * 46 + at.y * 0.07
  fibers = noise(vec2(at.x * 0.02, at.y * 0.8))
  grain = 0.4 + sin(rings) * 0.12 + fibers * 0.3
  daylight = 1.25 - (uv - vec2(0.35, 0.3)).length_squared() * 1.1
  rgb(0.022, 0.012, 0.007).mix(rgb(0.105, 0.056, 0.028), grain) * daylight
}
