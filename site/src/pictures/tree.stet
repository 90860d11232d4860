// A tree, made of tapering limbs and round clumps of leaves.
import shading { Vec2, direction, noise, saturate, vec2 }
import ../look/bench { Box }
import ../strokes { Stroke, Tool }
import ./sketch { Sketch, frame, ragged }

data Clump { center: Vec2, radius: F32 }

// Each limb has the shape of a broad stroke.
pub type Tree { box: Box, limbs: List<Stroke> = [], clumps: List<Clump> = [] }

pub fn Tree.grow(edit sketch: Sketch, root: Vec2) -> Tree {
  var tree = Tree { box: Box { center: root - vec2(0, 200), half: vec2(260, 225) } }
  tree.branch(edit sketch, root, -1.66, 128, 15)
  tree
}

fn Tree.branch(edit self, edit sketch: Sketch, from: Vec2, angle: F32, length: F32, radius: F32) {
  elbow = from + direction(angle + sketch.between(-0.18, 0.18)) * (length / 2)
  to = from + direction(angle) * length
  @limbs.push(Stroke { ..Tool.needle.stroke(from, elbow), radius })
  @limbs.push(Stroke { ..Tool.needle.stroke(elbow, to), radius: radius * 0.85 })
  if radius < 7 {
    @clumps.push(Clump { center: to, radius: sketch.between(28, 40) })
  }

  if radius < 4 { return }
  for side in -1..=1 {
    // Only the trunk has a third fork, which fills the middle of the crown.
    if side == 0 and radius < 15 { continue }
    turn = F32(side) * sketch.between(0.35, 0.65)
    shrink = if side == 0 { 0.86 } else { sketch.between(0.55, 0.75) }
    @branch(edit sketch, to, angle + turn, length * shrink, radius * 0.6)
  }
}

pub fn Tree.covers(self, at: Vec2) -> Bool {
  @box.distance_to(at, 0) < 0 and (@clump_at(at) is not none or @limb_at(at) is not none)
}

fn Tree.clump_at(self, at: Vec2) -> Clump? {
  fringe = 0.55 + ragged(at * 0.06) * 0.9
  @clumps.first_where(clump => (at - clump.center).length() < clump.radius * fringe)
}

fn Tree.limb_at(self, at: Vec2) -> Stroke? {
  @limbs.first_where(limb => limb.distance_to(at) < limb.radius)
}

pub fn Tree.draw(self, edit sketch: Sketch) {
  for limb in @limbs { @draw_bark(edit sketch, limb) }
  for clump in @clumps { @draw_leaves(edit sketch, clump) }
  sketch.hatch(@box, -0.9, 5.5, at => (@shadow_at(at) - 0.45) * 2.4)
}

fn Tree.draw_bark(self, edit sketch: Sketch, limb: Stroke) {
  side = (limb.to - limb.from).normalize_or_zero().perpendicular() * limb.radius
  count = (limb.radius * 0.45).to_int_clamped(1, 9)
  for k in 0..=count {
    across = F32(k) / F32(count) * 2 - 1
    sketch.line(limb.from + side * across, limb.to + side * (across * 0.8), at => {
      @clump_at(at) is none and (k == 0 or noise(vec2(F32(k), at.y * 0.07)) < 0.7 + across * 0.4)
    })
  }

  for k in 0..(limb.length() / 6).to_int_clamped(0, 99) {
    middle = limb.from.mix(limb.to, F32(k) * 6 / limb.length())
    sketch.line(
      middle + side * sketch.between(-0.4, 0.3),
      middle + side * 0.9 - vec2(0, 5),
      at => @clump_at(at) is none,
    )
  }
}

// Leaves are little hooks, which crowd together on the side that's away from the sun.
fn Tree.draw_leaves(self, edit sketch: Sketch, clump: Clump) {
  for _ in 0..(clump.radius * clump.radius * 0.3).to_int_clamped(0, 999) {
    at = sketch.somewhere_in(Box { center: clump.center, half: vec2(1.4, 1.4) * clump.radius })
    is_here = @clump_at(at) == clump and frame.distance_to(at, 0) < -5
    if not is_here or sketch.between(0, 1) > 0.25 + @shadow_at(at) { continue }
    turn = direction(sketch.between(-0.9, 0.9)) * sketch.between(2.2, 3.6)
    sketch.path([vec2(-1, 0.4), vec2(-0.2, -0.6), vec2(1, 0.1)].map(it => at + it.rotate(turn)))
  }
}

fn Tree.shadow_at(self, at: Vec2) -> F32 {
  clump = @clump_at(at) else return 0
  saturate((at - clump.center).dot(vec2(0.35, 0.5)) / clump.radius + ragged(at * 0.05 + 9) * 0.9)
}
