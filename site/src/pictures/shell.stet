// A nautilus shell on a table, against a dark wall.
import math { tau }
import shading { Vec2, cos, direction, exp, floor, ln, mix, noise, saturate, sin, smoothstep, vec2 }
import ../look/bench { Box }
import ./picture { Bite, Picture }
import ./sketch { Sketch, frame }

// Each turn of the spiral is this many times the size of the one inside it.
const growth: F32 = 2.5
const turns: F32 = 3.2
const table_edge: F32 = 352

table Part | bite: Bite {
  cloth    | :light
  shell    | :medium
  shadow   | :medium
  wall     | :deep
}

// The spiral ends at its mouth, which is `radius` from the `eye` at the angle `mouth`.
data Shell { eye: Vec2, radius: F32, mouth: F32, stripes: F32 }

// A place on the shell. `back` counts turns from the mouth, and `out` goes from 0.0 to 1.0 across a
// whorl, from its inner seam.
data Whorl { back: F32, out: F32 }

pub fn draw(seed: Int) -> Picture {
  var sketch = Sketch(seed)
  shell = Shell {
    eye: vec2(sketch.between(305, 330), sketch.between(274, 282)),
    radius: sketch.between(292, 308),
    mouth: sketch.between(0.42, 0.56),
    stripes: sketch.between(15, 22),
  }

  shell.draw_whorls(edit sketch)
  shell.draw_table(edit sketch)
  shell.draw_wall(edit sketch)
  picture.finish(sketch, vec2(100, 250), at => shell.part_at(at).bite)
}

// ## What's where

fn Shell.place(self, whorl: Whorl) -> Vec2 {
  outer = @radius * exp(-whorl.back * ln(growth))
  @eye + direction(@mouth - whorl.back * tau) * (outer * mix(1 / growth, 1, whorl.out))
}

fn Shell.whorl_at(self, at: Vec2) -> Whorl? {
  offset = at - @eye
  angle = (@mouth - offset.y.atan2(offset.x)) / tau
  inward = ln(@radius / max(offset.length(), 1)) / ln(growth)
  back = angle + floor(inward - angle)
  if back < 0 { return none }
  Whorl { back, out: (exp((back - inward) * ln(growth)) * growth - 1) / (growth - 1) }
}

// The ribs sweep back toward the rim, and the lip follows them.
fn sweep(out: F32) -> F32 { 0.012 + out * out * 0.03 - sin(out * tau / 2) * 0.022 }

fn Shell.part_at(self, at: Vec2) -> Part {
  if @whorl_at(at) is some(whorl) and whorl.back > sweep(whorl.out) { return :shell }
  if at.y < table_edge { return :wall }
  if @shadow_at(at) > 0.15 { :shadow } else { :cloth }
}

fn Shell.shadow_at(self, at: Vec2) -> F32 {
  1.5 * smoothstep(1, 0.35, ((at - vec2(@eye.x + 115, 428)) / vec2(280, 56)).length())
}

// Each whorl is a rounded tube that's lit from the top left.
fn Shell.tone_at(self, at: Vec2) -> F32 {
  whorl = @whorl_at(at) else return 0
  tilt = whorl.out * 2 - 1
  0.22 + (at - @eye).normalize_or_zero().dot(vec2(0.55, 0.8)) * tilt * 0.75 + tilt.powi(4) * 0.4
}

// ## Drawing

fn Shell.draw_whorls(self, edit sketch: Sketch) {
  sketch.curve(
    2_600,
    t => @place(Whorl { back: sweep(1) + t * t * (turns + 1), out: 1 }),
    _ => true,
  )
  for lip in [F32(0), 0.002, 0.006] {
    sketch.curve(170, out => @place(Whorl { back: sweep(out) + lip, out }), _ => true)
  }

  // Smaller turns have room for fewer lines.
  for turn in 0..3 {
    size = @radius / growth.powi(turn)
    sketch.shade(
      (size * 0.85).to_int_clamped(1, 999),
      size * 0.6,
      (which, out) => @place(Whorl {
        back: F32(turn) + which * (0.65 + which * 0.35) + sweep(out),
        out,
      }),
      at => max(@tone_at(at), 0.14) + @stripe_at(at),
    )
    sketch.shade(
      (size * 0.1).to_int_clamped(1, 999),
      size * 5,
      (out, t) => @place(Whorl { back: F32(turn) + t + sweep(out), out }),
      at => @tone_at(at) * 1.5 - 0.35 + @stripe_at(at) * 0.5,
    )
  }
}

fn Shell.stripe_at(self, at: Vec2) -> F32 {
  whorl = @whorl_at(at) else return 0
  wave = cos((whorl.back - sweep(whorl.out) * 2) * @stripes * tau + noise(at * 0.03) * 2.5)
  smoothstep(0.75 - whorl.out * 0.7, 0.95 - whorl.out * 0.7, wave)
    * smoothstep(0.1, 0.25, whorl.back) * 0.8
}

fn Shell.draw_table(self, edit sketch: Sketch) {
  table_top = Box { center: vec2(360, 429), half: vec2(340, 77) }
  sketch.hatch(table_top, 0, 3.4, at => {
    grain = noise(at * vec2(0.006, 0.09)) * 0.7 + saturate((395 - at.y) / 60)
    if @part_at(at) == :shell { 0 } else { grain + @shadow_at(at) }
  })

  sketch.hatch(table_top, -0.5, 4.4, at => if @part_at(at) == :shadow {
    @shadow_at(at) - 0.3
  } else {
    0
  })
}

// The wall is darkest behind the shell's bright side.
fn Shell.draw_wall(self, edit sketch: Sketch) {
  wall = Box { center: vec2(360, 186), half: vec2(340, 166) }
  for layer, angle in [F32(-0.9), 0.6, 0.05] {
    sketch.hatch(wall, angle, 7, at => {
      gloom = 1.75 - (at - vec2(130, 220)).length() / 400 + noise(at * 0.012) * 0.3
      if @part_at(at) == :wall { (gloom - F32(layer) * 0.62) * 2.2 } else { 0 }
    })
  }
}
