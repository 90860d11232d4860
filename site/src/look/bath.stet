// The tray, the liquid in it and its bubbles. Liquid turns blue as it takes up copper.
import graphics { RenderPass }
import shading {
  Quad, Rgba, Vec2, black, direction, exp, fract, ln, noise, rgb, saturate, smoothstep, vec2, white,
}
import ../bubbles { Bubble, Bubbles }
import ./bench { coverage, faded, over, plate, to_window }
import ./surface { Surface }

const enamel = rgb(0.66, 0.68, 0.64)
const thread_color = rgb(0.15, 0.75, 0.8)
const rim_blue = rgb(0.012, 0.03, 0.11)

const tray = plate.grown(50)
const tray_corner: F32 = 34
const wall: F32 = 15

// `dipped` goes from 0.0 to 1.0 as the plate goes in.
pub fn draw_tray(edit pass: RenderPass, dipped: F32, blur: F32) {
  tray.grown(40).paint(edit pass, (_, at) => {
    (inside, facing) = (-tray.distance_to(at, tray_corner), tray.facing(at, tray_corner))
    slope = smoothstep(wall + 14, wall - 6, inside)
    dish = enamel * (0.95 - slope * (0.12 + facing * 0.4))
    rim = rim_blue + white * (0.3 * exp(-(inside - 3.5 + facing * 1.5).powi(2)) * facing.abs())
    color = rim.mix(dish, coverage(7 - inside, blur))
    faded(over(color.with_alpha(coverage(-inside, blur)), tray.shadow(at, 10)), dipped)
  })
}

pub fn draw_liquid(edit pass: RenderPass, surface: Surface, dipped: F32, time: F32, blur: F32) {
  tray.paint(edit pass, (pixel, at) => {
    spent = spent_around(surface, at, 3)

    // Threads follow the lines of equal strength, so the currents comb them into marbling.
    level = ln(spent + 0.004) * 3.2
    crowding = pixel.width_of(_ => level)
    thread = smoothstep(0.2, 0, (fract(level) - 0.5).abs()) * smoothstep(0.3, 0.04, crowding)

    // A cloud shows best against the dark wax, and would only muddy the bright lines.
    clouded = over(thread_color.with_alpha(thread * 0.16 * blueness(spent * 3)), cloud(spent))
    on_plate = coverage(plate.distance_to(at, 0) + 3, blur)
    wet = faded(clouded, 1 - surface.at(at).seen_scratch(blur) * 0.9)
      .mix(margin(surface, at, time), 1 - on_plate)
    shore = coverage(tray.distance_to(at, tray_corner) + wall, blur)
    faded(over(glint(at, time), wet), dipped * shore)
  })
}

// The average of the bath at five places on a circle.
inline fn spent_around(surface: Surface, at: Vec2, radius: F32) -> F32 {
  var sum: F32 = 0
  for k in 0..5 {
    sum += surface.at(at + direction(F32(k) * 1.257) * radius).spent_bath
  }

  sum / 5
}

pub fn blueness(spent: F32) -> F32 { 1 - exp(-spent * 11) }

fn cloud(spent: F32) -> Rgba {
  rgb(0.002, 0.22, 0.2)
    .mix(rgb(0.002, 0.07, 0.24), blueness(spent))
    .with_alpha(0.03 + blueness(spent) * 0.75)
}

// Only the liquid over the plate is simulated. What's beside it takes the color of a few samples.
inline fn margin(surface: Surface, at: Vec2, time: F32) -> Rgba {
  var spent: F32 = 0
  for k in 0..6 {
    spent += surface.at(plate.center + direction(F32(k)) * 170).spent_bath / 6
  }

  caustic = (1 - drift(at * 1.6, time).length() * 1.4).powi(6)
  tint = rgb(0.08, 0.56, 0.48).mix(rgb(0.01, 0.24, 0.5), blueness(spent)) + caustic * 0.25
  tint.with_alpha((0.42 + blueness(spent) * 0.55) * smoothstep(-6, 1, plate.distance_to(at, 0)))
}

// How far the ripples shift what's seen in them, as a share of the most.
fn drift(at: Vec2, time: F32) -> Vec2 {
  vec2(noise(at * 0.016 + vec2(time * 0.5, 0)), noise(at * 0.016 + vec2(7, time * 0.4))) - 0.5
}

// The window's four panes, reflected in the rippling surface.
fn glint(at: Vec2, time: F32) -> Rgba {
  seen = (at + drift(at, time) * 26 - vec2(120, 95)).rotate(vec2(0.97, 0.24)).abs()
  pane = (seen - vec2(36, 44)).abs() - vec2(31, 39)
  rgb(0.8, 0.9, 1).with_alpha(0.016 * smoothstep(3, -3, max(pane.x, pane.y)))
}

pub fn draw_bubbles(edit pass: RenderPass, bubbles: Bubbles, blur: F32) {
  pass.draw_quads(
    bubbles.squares.cells,
    :alpha,
    bubble => Quad.square(
      bubble.at,
      if bubble.radius > 0 { seen_radius(bubble) * 1.5 + blur } else { 0 },
    ),
    (pixel, bubble) => bubble_color(
      pixel.position_2d() - bubble.at,
      seen_radius(bubble),
      bubble.risen,
      blur,
    ),
  )
}

// A bubble looks larger as it comes up.
fn seen_radius(bubble: Bubble) -> F32 { bubble.radius * (1 + bubble.risen * 0.5) }

pub fn bubble_color(offset: Vec2, radius: F32, risen: F32, blur: F32) -> Rgba {
  (unit, inside) = (offset / radius, coverage(offset.length() - radius, blur))
  skin = rgb(0.6, 0.9, 0.92).with_alpha(inside * (0.04 + saturate(unit.length()).powi(6) * 0.6))
  spark = white.with_alpha(smoothstep(0.34, 0.12, (unit - to_window * 0.45).length()))
  shadow =
    black.with_alpha(0.4 * (1 - inside) * smoothstep(1.25, 0.9, (unit + to_window * 0.2).length()))
  faded(over(spark, over(skin, shadow)), 1 - risen * risen)
}
