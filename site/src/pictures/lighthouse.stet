// A lighthouse on a cliff, and a boat that's sailing home at sunset. It's finished in aquatint.
import math { pi }
import shading { Vec2, direction, exp, fract, mix, noise, sin, smoothstep, vec2 }
import ../look/bench { Box }
import ./painting { Shade }
import ./picture { Bite, Picture }
import ./sketch { Sketch, frame, ragged }

const horizon: F32 = 322
const sun_radius: F32 = 36
const tower_height: F32 = 135

table Part | bite: Bite {
  sun      | :light
  sky      | :light
  sea      | :medium
  sails    | :medium
  tower    | :medium
  hull     | :deep
  cliff    | :deep
}

// `lantern` is the top of the tower, and `boat` is the foot of the mast.
data Seascape { sun: Vec2, lantern: Vec2, boat: Vec2, weather: Vec2 }

pub fn draw(seed: Int) -> Picture {
  var sketch = Sketch(seed)
  view = Seascape {
    sun: vec2(sketch.between(380, 440), sketch.between(275, 310)),
    lantern: vec2(sketch.between(115, 150), sketch.between(105, 125)),
    boat: vec2(sketch.between(560, 610), sketch.between(400, 430)),
    weather: sketch.somewhere_in(frame),
  }

  view.draw_sky(edit sketch)
  view.draw_tower(edit sketch)
  view.draw_cliff(edit sketch)
  view.draw_boat(edit sketch)
  view.draw_sea(edit sketch)
  Picture {
    ..picture.finish(sketch, vec2(200, 400), at => view.part_at(at).bite),
    aquatint: painting.plan(seed, at => view.shade_at(at)),
  }
}

// ## What's where

fn Seascape.cliff_top(self, x: F32) -> F32 {
  drop = smoothstep(185, 275, x) * 150 + smoothstep(250, 430, x) * 135
  @lantern.y + tower_height - 14 + drop + ragged(vec2(x * 0.03, @weather.y)) * (22 + drop * 0.14)
}

fn Seascape.tower_radius(self, y: F32) -> F32 {
  below = y - @lantern.y
  if below < -26 { max(below + 44, 0) * 0.85 } else if below < 0 { 13 } else { 15 + below * 0.075 }
}

// The mainsail and the jib both belly out, and the mast leans a little.
fn Seascape.sail_edge(self, y: F32, side: F32) -> F32 {
  down = (y - @boat.y + 150) / 142
  @boat.x + (1 - down) * 9 + side * (down * 52 + sin(down * pi) * 9) + down * side * side * 10
}

fn Seascape.part_at(self, at: Vec2) -> Part {
  if at.y > @cliff_top(at.x) { return :cliff }
  if (at.x - @lantern.x).abs() < @tower_radius(at.y) { return :tower }

  afloat = at - @boat - vec2(8, 0)
  sheer = afloat.y + (afloat.x / 70).powi(2) * 7
  if 0 < sheer and afloat.y < 17 and afloat.x.abs() < 72 - sheer * 1.1 { return :hull }
  if -150 < afloat.y < -8 and @sail_edge(at.y, -1) < at.x < @sail_edge(at.y, 1) { return :sails }
  if at.y > horizon { return :sea }
  if (at - @sun).length() < sun_radius { :sun } else { :sky }
}

fn Seascape.only(self, part: Part, at: Vec2, tone: F32) -> F32 {
  if tone > 0 and @part_at(at) == part { tone } else { 0 }
}

// The dusk deepens away from the sun, which lights the clouds and lays a path across the sea.
fn Seascape.shade_at(self, at: Vec2) -> Shade {
  match @part_at(at) {
    :sun | :sails => :white
    :tower => if at.x > @lantern.x - 4 { :white } else { :pale }
    :hull | :cliff => :dark
    :sky => {
      dusk = ((at - @sun) * vec2(0.55, 1)).length() + (0.5 - @cloud(at)) * 260
      if @cloud(at) > 0.6 { :white } else if dusk < 165 { :pale } else { :middle }
    }
    :sea => {
      light = @glitter(at) + (noise(at * vec2(0.03, 0.2)) - 0.5) * 0.7
      if light > 0.7 { :white } else if light > 0.2 { :pale } else { :middle }
    }
  }
}

fn Seascape.glitter(self, at: Vec2) -> F32 {
  exp(-((at.x - @sun.x) / (30 + (at.y - horizon) * 0.4)).powi(2))
}

// ## Drawing

fn Seascape.draw_sky(self, edit sketch: Sketch) {
  sketch.curve(230, t => @sun + direction(t * 2 * pi) * (sun_radius + 1), at => at.y < horizon)
  sketch.shade(
    380,
    520,
    (which, t) => @sun + direction(pi * (0.94 + which * 1.12)) * (sun_radius + 6 + t * 520),
    at => {
      beam = noise((at - @sun).normalize_or_zero() * 9 + @weather)
      @only(
        :sky,
        at,
        smoothstep(0.6, 0.56, @cloud(at)) * ((at - @sun).length() / 330 + 0.06) * (0.45 + beam),
      )
    },
  )
  sketch.hatch(Box { center: vec2(360, 170), half: vec2(340, 150) }, 0, 3, at => {
    @only(
      :sky,
      at,
      smoothstep(0.6, 0.62, @cloud(at)) * (0.6 + (@cloud(at + vec2(0, 6)) - @cloud(at)) * 9),
    )
  })

  for _ in 0..5 {
    sketch.bird(
      sketch.somewhere_in(Box { center: vec2(280, 230), half: vec2(60, 55) }),
      sketch.between(7, 12),
    )
  }
}

fn Seascape.cloud(self, at: Vec2) -> F32 { ragged(at * vec2(0.005, 0.024) + @weather) }

fn Seascape.draw_tower(self, edit sketch: Sketch) {
  for side in [-1, 1] {
    sketch.curve(
      200,
      t => {
        y = @lantern.y - 44 + t * 200
        vec2(@lantern.x + F32(side) * @tower_radius(y), y)
      },
      at => at.y < @cliff_top(at.x),
    )
  }

  // It has a gallery, a glazed lantern and dark bands.
  for (rise, reach) in [(0, 22), (2, 22), (10, 21), (26, 17)] {
    middle = @lantern - vec2(0, F32(rise))
    sketch.path([middle - vec2(F32(reach), 0), middle + vec2(F32(reach), 0)])
  }

  for k in -3..=3 {
    foot = @lantern + vec2(F32(k) * 7, 0)
    sketch.path([foot, foot - vec2(0, if k.abs() < 2 { 26 } else { 10 })])
  }

  tower = Box { center: @lantern + vec2(0, 55), half: vec2(28, 100) }
  sketch.hatch(tower, -0.2, 3.4, at => {
    below = at.y - @lantern.y + (at.x - @lantern.x) * 0.2
    @only(:tower, at, if below < -26 or (below > 0 and fract(below / 52) > 0.5) { 1 } else { 0 })
  })

  sketch.hatch(
    tower,
    1.6,
    3.4,
    at => @only(:tower, at, (@lantern.x - at.x) / 14 * smoothstep(0, 4, at.y - @lantern.y)),
  )
}

// The faces of the rock that are turned from the sun get a second and a third layer of lines.
fn Seascape.draw_cliff(self, edit sketch: Sketch) {
  sketch.curve(900, t => vec2(20 + t * 430, @cliff_top(20 + t * 430)), _ => true)
  cliff = Box { center: vec2(235, 363), half: vec2(215, 143) }
  for layer, angle in [F32(1.25), -0.45, 0.5] {
    sketch.hatch(cliff, angle, 6, at => {
      crag = (
        ragged((at + vec2(9, 0)) * vec2(0.022, 0.011) + @weather)
          - ragged(at * vec2(0.022, 0.011) + @weather)
      ) * 9
      shadow = 0.55 + crag + min(at.y - @cliff_top(at.x), 120) / 260
      @only(:cliff, at, (shadow - F32(layer) * 0.42) * 1.6)
    })
  }
}

fn Seascape.draw_boat(self, edit sketch: Sketch) {
  for side in [F32(-1), -0.12, 0, 0.03, 0.35, 0.68, 1] {
    sketch.curve(
      150,
      t => {
        y = @boat.y - 150 + t * (if side == 0 { 152 } else { 142 })
        vec2(@sail_edge(y, side), y)
      },
      _ => true,
    )
  }

  foot = @boat.y - 8
  sketch.path([vec2(@sail_edge(foot, -1), foot), vec2(@sail_edge(foot, 1), foot)])
  sketch.path([vec2(9, -150), vec2(10, -164), vec2(-10, -158), vec2(9, -155)].map(it => @boat + it))
  boat = Box { center: @boat - vec2(-8, 65), half: vec2(76, 86) }
  sketch.hatch(boat, 0.35, 4, at => @only(:sails, at, (at.x - @sail_edge(at.y, 0.35)) / 26))
  for angle in [F32(0), 1.2] { sketch.hatch(boat, angle, 4.5, at => @only(:hull, at, 1)) }
}

// Waves grow as they come nearer, and the sun lays a path of bare paper across them.
fn Seascape.draw_sea(self, edit sketch: Sketch) {
  sketch.line(vec2(20, horizon), vec2(700, horizon), at => @part_at(at) is :sea | :sky | :sun)
  sketch.shade(
    46,
    680,
    (which, t) => {
      (x, nearness) = (20 + t * 680, which * (0.75 + which * 0.25))
      swell = noise(vec2(x * mix(0.07, 0.022, which), which * 13)) - 0.5
      vec2(x, horizon + 2 + nearness * 184 + swell * which * 15)
    },
    at => {
      shadow = exp(-((at - @boat - vec2(12, 30)) / vec2(70, 32)).length_squared())
      @only(:sea, at, 0.2 + noise(at * vec2(0.03, 0.2)) * 1.1 - @glitter(at) * 0.8 + shadow)
    },
  )
}
