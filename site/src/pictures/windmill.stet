// A windmill across a canal, with a tree on the near bank.
import math { tau }
import shading { Vec2, direction, exp, mix, noise, sin, smoothstep, vec2 }
import ../look/bench { Box }
import ./picture { Bite, Picture }
import ./sketch { Sketch, frame, ragged }
import ./tree { Tree }

const shore: F32 = 398
const sail_length: F32 = 128
const sail_width: F32 = 25

table Part | bite: Bite {
  sky      | :light
  hills    | :light
  sail     | :medium
  tower    | :medium
  field    | :medium
  water    | :medium
  bank     | :deep
  tree     | :deep
}

// `hub` is where the sails meet, and `weather` is where in the noise the clouds come from.
data Landscape { hub: Vec2, turn: F32, weather: Vec2, tree: Tree }

pub fn draw(seed: Int) -> Picture {
  var sketch = Sketch(seed)
  land = Landscape {
    hub: vec2(sketch.between(180, 250), 190),
    turn: sketch.between(0.35, 1.1),
    weather: sketch.somewhere_in(frame),
    tree: Tree.grow(edit sketch, vec2(sketch.between(540, 575), 440)),
  }

  land.draw_sky(edit sketch)
  land.draw_fields(edit sketch)
  land.draw_tower(edit sketch)
  land.draw_sails(edit sketch)
  land.draw_water(edit sketch)
  land.draw_bank(edit sketch)
  land.tree.draw(edit sketch)
  picture.finish(sketch, vec2(430, 462), at => land.part_at(at).bite)
}

// ## What's where

fn Landscape.skyline(self, x: F32) -> F32 { 352 - ragged(vec2(x * 0.007, @weather.y)) * 52 }

fn Landscape.mound(self, x: F32) -> F32 { 366 - 34 * exp(-((x - @hub.x) / 120).powi(2)) }

fn bank_top(x: F32) -> F32 {
  505 - 92 * smoothstep(170, 640, x) - noise(vec2(x * 0.03, 0)) * 14
}

// The tower tapers, and has a pointed cap.
fn Landscape.tower_radius(self, y: F32) -> F32 {
  below_hub = y - @hub.y
  if below_hub < 14 { 27 * max((below_hub + 22) / 36, 0).sqrt() } else { 20 + below_hub * 0.16 }
}

fn Landscape.sail_direction(self, k: Int) -> Vec2 { direction(@turn + F32(k) * tau / 4) }

fn Landscape.is_sail(self, at: Vec2) -> Bool {
  [0, 1, 2, 3].any(k => {
    (along, across) = (@sail_direction(k).dot(at - @hub), @sail_direction(k).cross(at - @hub))
    0 < along < sail_length + 2 and -3 < across < (if along > 22 { sail_width + 2 } else { 3 })
  })
}

fn Landscape.part_at(self, at: Vec2) -> Part {
  if at.y > bank_top(at.x) { return :bank }
  if @tree.covers(at) { return :tree }
  if at.y > shore { return :water }
  if at.y > @mound(at.x) { return :field }
  if @is_sail(at) { return :sail }
  if (at.x - @hub.x).abs() < @tower_radius(at.y) { return :tower }
  if at.y > @skyline(at.x) { :hills } else { :sky }
}

fn Landscape.only(self, part: Part, at: Vec2, tone: F32) -> F32 {
  if tone > 0 and @part_at(at) == part { tone } else { 0 }
}

// ## Drawing

fn Landscape.draw_sky(self, edit sketch: Sketch) {
  sky = Box { center: vec2(360, 180), half: vec2(340, 165) }
  sketch.hatch(sky, 0, 3.2, at => {
    @only(:sky, at, smoothstep(0.57, 0.53, @cloud(at)) * (1.25 - at.y / 270))
  })

  sketch.hatch(sky, -0.5, 3.6, at => {
    underside = (@cloud(at - vec2(5, 14)) - @cloud(at)) * 9
    @only(:sky, at, smoothstep(0.54, 0.57, @cloud(at)) * underside)
  })

  for _ in 0..6 {
    at = sketch.somewhere_in(Box { center: vec2(380, 230), half: vec2(50, 50) })
    if @part_at(at) == :sky { sketch.bird(at, sketch.between(5, 9)) }
  }
}

fn Landscape.cloud(self, at: Vec2) -> F32 { ragged(at * vec2(0.007, 0.013) + @weather) }

fn Landscape.draw_fields(self, edit sketch: Sketch) {
  sketch.curve(
    680,
    t => vec2(20 + t * 680, @skyline(20 + t * 680)),
    at => @part_at(at).bite == :light,
  )
  sketch.hatch(Box { center: vec2(360, 335), half: vec2(340, 36) }, -1, 3.2, at => {
    @only(:hills, at, 0.15 + ragged(at * vec2(0.02, 0.06)) * 1.1)
  })

  sketch.curve(680, t => vec2(20 + t * 680, @mound(20 + t * 680)), at => @part_at(at) != :tree)
  sketch.shade(
    13,
    680,
    (which, t) => vec2(20 + t * 680, mix(@mound(20 + t * 680), shore, which)),
    at => @only(
      :field,
      at,
      ragged(at * vec2(0.02, 0.05)) * 1.5 - 0.35 + smoothstep(385, shore, at.y),
    ),
  )
}

fn Landscape.draw_tower(self, edit sketch: Sketch) {
  tower = Box { center: @hub + vec2(0, 62), half: vec2(48, 86) }
  for side in [-1, 1] {
    sketch.curve(
      170,
      t => {
        y = @hub.y - 22 + t * 170
        vec2(@hub.x + F32(side) * @tower_radius(y), y)
      },
      at => not @is_sail(at) and at.y < @mound(at.x),
    )
  }

  sketch.hatch(tower, 0.06, 4, at => @only(:tower, at, 0.55 + @tower_shadow(at)))
  sketch.hatch(tower, 1.45, 4, at => @only(:tower, at, @tower_shadow(at) * 1.3))
  for opening in [
    Box { center: @hub + vec2(-8, 128), half: vec2(8, 15) },
    Box { center: @hub + vec2(-7, 76), half: vec2(5, 8) },
  ] {
    sketch.hatch(opening, 1.57, 2.8, at => @only(:tower, at, 1))
  }
}

fn Landscape.tower_shadow(self, at: Vec2) -> F32 {
  (at.x - @hub.x) / max(@tower_radius(at.y), 1) * 0.7
    + smoothstep(26, 12, at.y - @hub.y) * 0.6
    + 0.1
}

fn Landscape.draw_sails(self, edit sketch: Sketch) {
  for k in 0..4 {
    (along, across) = (@sail_direction(k), @sail_direction(k).perpendicular())
    for (start, offset) in [(0, -1), (0, 1), (24, 9), (24, 17), (24, 25)] {
      edge = @hub + across * F32(offset)
      sketch.line(edge + along * F32(start), edge + along * sail_length, _ => true)
    }

    for rung in 3..=16 {
      root = @hub + along * (F32(rung) * 8)
      sketch.line(root, root + across * sail_width, _ => true)
    }
  }
}

// The water is darkest where it mirrors the mill and its mound.
fn Landscape.draw_water(self, edit sketch: Sketch) {
  sketch.hatch(Box { center: vec2(360, 452), half: vec2(340, 54) }, 0, 3.4, at => {
    mirrored = vec2(at.x + sin(at.y * 0.7) * 5, shore - (at.y - shore) * 2.2)
    reflection: F32 = if @part_at(mirrored).bite == :light { 0 } else { 0.75 }
    @only(:water, at, reflection + noise(at * vec2(0.025, 0.4)) * 0.6 - 0.16)
  })
}

fn Landscape.draw_bank(self, edit sketch: Sketch) {
  bank = Box { center: vec2(360, 452), half: vec2(340, 54) }
  for angle in [F32(-0.25), -1.1] {
    sketch.hatch(bank, angle, 6, at => {
      @only(
        :bank,
        at,
        ragged(at * vec2(0.02, 0.04) + angle) * 1.2 + (at.y - bank_top(at.x)) / 110 - 0.1,
      )
    })
  }

  for k in 0..150 {
    x = 30 + F32(k) * 4.4 + sketch.between(-3, 3)
    root = vec2(x, bank_top(x) + sketch.between(0, 12))
    (height, lean) = (
      noise(vec2(x * 0.03, @weather.x)).powi(2) * 46 + sketch.between(4, 16),
      sketch.between(-0.6, 0.3),
    )
    sketch.curve(height, t => root + vec2(lean * t * t, -t) * height, _ => true)
  }
}
