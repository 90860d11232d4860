// The marks that the etcher builds pictures from. A picture says how dark it is at each place, and
// these turn that into strokes of the needle.
import random
import shading { Vec2, direction, fract, noise, vec2 }
import ../look/bench { Box }
import ../strokes { Stroke, Tool }

// Pictures stay inside this, which leaves a strip along the bottom for a signature.
pub const frame = Box { center: vec2(360, 263), half: vec2(340, 243) }

// Curves are followed in steps of about this many cells.
const pace: F32 = 2.5

pub type Sketch { pub readonly strokes: List<Stroke> = [], dice: random.Rng }

pub fn Sketch.new(seed: Int) -> Sketch { Sketch { dice: random.new(seed) } }

pub fn Sketch.between(edit self, low: F32, high: F32) -> F32 {
  low + F32(@dice.float()) * (high - low)
}

pub fn Sketch.somewhere_in(edit self, box: Box) -> Vec2 {
  box.center + box.half * vec2(@between(-1, 1), @between(-1, 1))
}

pub fn Sketch.path(edit self, points: [Vec2]) {
  for k in 1..points.size { @strokes.push(Tool.needle.stroke(points[k - 1], points[k])) }
}

// Draws the parts of a curve that are shown. `place` follows it from 0.0 to 1.0.
pub fn Sketch.curve(edit self, length: F32, place: fn(F32) -> Vec2, is_shown: fn(Vec2) -> Bool) {
  count = (length / pace).to_int_clamped(1, 10_000)
  var run = List<Vec2>()
  for k in 0..=count {
    at = unsteady(place(F32(k) / F32(count)))
    if frame.distance_to(at, 0) < 0 and is_shown(at) {
      extend(edit run, at)
    } else {
      @path(run)
      run.clear()
    }
  }

  @path(run)
}

pub fn Sketch.line(edit self, from: Vec2, to: Vec2, is_shown: fn(Vec2) -> Bool) {
  @curve((to - from).length(), t => from.mix(to, t), is_shown)
}

// Adds a point to a run, and drops the one before it if the run is straight enough without it.
fn extend(edit run: List<Vec2>, at: Vec2) {
  if run is [.., corner, last] {
    (before, after) = (last - corner, at - last)
    if before.length() < 40 and before.cross(after).abs() < 0.8 * after.length() {
      run.truncate(run.size - 1)
    }
  }

  run.push(at)
}

// No hand draws a perfect line.
fn unsteady(at: Vec2) -> Vec2 {
  at + (vec2(noise(at * 0.045), noise(at * 0.045 + 40)) - 0.5) * 2.2
}

// Draws a family of curves side by side, and more of them where `tone` is nearer to 1.0. `place` is
// given which curve it is, and how far along, both from 0.0 to 1.0.
pub fn Sketch.shade(
  edit self,
  count: Int,
  length: F32,
  place: fn(F32, F32) -> Vec2,
  tone: fn(Vec2) -> F32,
) {
  for k in 0..count {
    // Steps of the golden ratio spread the curves evenly at every tone.
    threshold = 0.06 + fract(F32(k) * 0.618) * 0.8
    across = (F32(k) + @between(0.35, 0.65)) / F32(count)
    @curve(
      length,
      along => place(across, along),
      at => tone(at) > threshold + noise(vec2((at.x + at.y) * 0.06, F32(k))) * 0.14,
    )
  }
}

// Shades a box with straight lines that are `spacing` apart where it's darkest.
pub fn Sketch.hatch(edit self, box: Box, angle: F32, spacing: F32, tone: fn(Vec2) -> F32) {
  (along, across) = (direction(angle), direction(angle).perpendicular())
  (length, breadth) = (along.abs().dot(box.half) * 2, across.abs().dot(box.half) * 2)
  @shade(
    (breadth / spacing).to_int_clamped(1, 1_000),
    length,
    (which, t) => box.center + across * (breadth * (which - 0.5)) + along * (length * (t - 0.5)),
    at => if box.distance_to(at, 0) < 0 { tone(at) } else { 0 },
  )
}

pub fn Sketch.bird(edit self, at: Vec2, size: F32) {
  wing = direction(@between(-0.35, 0.35)) * size
  bends = [vec2(-1, -0.15), vec2(-0.45, -0.45), vec2(0, 0), vec2(0.45, -0.45), vec2(1, -0.15)]
  @path(bends.map(bend => at + bend.rotate(wing)))
}

// Noise with finer noise on top of it, for the edges of clouds, rocks and leaves.
pub fn ragged(at: Vec2) -> F32 {
  noise(at) * 0.58
    + noise(at.rotate(vec2(1.8, 1.2))) * 0.28
    + noise(at.rotate(vec2(3.1, -4))) * 0.14
}
