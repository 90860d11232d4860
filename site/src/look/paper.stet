// Prints, and the pulling of one: a sheet is laid on the plate, rolled, and peeled over to the
// right.
import graphics { Grid, RenderPass }
import shading { Rgb, Vec2, exp, floor, mix, noise, rgb, sin, smoothstep, vec2 }
import ../ink { Amount }
import ../press { Print }
import ./bench { Box, coverage, faded, over, plate, plate_width }

const margin: F32 = 56
const cream = rgb(0.86, 0.8, 0.66)

// How much of each color a unit of ink absorbs. It takes blue first, so thin ink looks warm.
const absorption = rgb(0.00088, 0.00093, 0.00098)
const blackest = rgb(0.008, 0.007, 0.007)

// The sheet turns over this line, so the print lies as far to its right as the plate does to its
// left. Older prints lie further on.
pub const hinge: F32 = 800
const print_spacing: F32 = 900

// When each part of the pulling is over, in seconds.
const laid: F32 = 0.6
pub const pressed: F32 = 2.4
pub const peeled: F32 = 4.6

// Where a print lies, if `newer` prints have been pulled since.
pub fn sheet_of(newer: F32) -> Box {
  Box {
    ..plate.grown(margin),
    center: vec2(2 * hinge - plate.center.x + newer * print_spacing, plate.center.y),
  }
}

// `time` is the seconds since the newest print was begun.
pub fn draw(edit pass: RenderPass, prints: [Print], time: F32, blur: F32) {
  for k in reverse 1..prints.size {
    sheet = sheet_of(F32(k) - smoothstep(pressed, 0, time))
    draw_face(edit pass, prints[k].ink, sheet, -1e6, blur)
  }

  newest = prints.first() else return
  fold = mix(-margin - 4, hinge, smoothstep(pressed, peeled, time))
  roller = mix(-700, 1_400, (time - laid + 0.5) / (pressed - laid + 1))
  if time < peeled {
    draw_back(edit pass, newest.ink, smoothstep(laid, 0, time), roller, fold, blur)
  }

  if time < pressed + 0.5 {
    draw_roller(edit pass, roller, smoothstep(0.5, 0, (time - 1.5).abs() - 0.9), blur)
  }

  if time > pressed {
    flap = Box { ..sheet_of(0), center: vec2(2 * fold - plate.center.x, plate.center.y) }
    draw_face(edit pass, newest.ink, flap, if time < peeled { fold } else { -1e6 }, blur)
  }
}

// The printed side of a sheet. Nothing shows to the left of `fold`, where it curls under.
fn draw_face(edit pass: RenderPass, print: Grid<Amount>, sheet: Box, fold: F32, blur: F32) {
  sheet.grown(30).paint(edit pass, (_, at) => {
    place = at - sheet.center + plate.center
    curl = exp(-max(at.x - fold, 0) / 26)
    inked = blank(place, 1) * (absorption * -ink_at(print, place)).map(exp)
    color = (inked + blackest) * (1 + curl * 1.1 - curl * curl * 1.7)
    face = color.with_alpha(coverage(max(torn_edge(place), fold - at.x), blur))
    over(face, faded(sheet.shadow(at, 4), smoothstep(fold - 40, fold, at.x)))
  })
}

// The ink shows faintly through the back of the sheet, once the roller has been over it.
fn draw_back(
  edit pass: RenderPass,
  print: Grid<Amount>,
  lifted: F32,
  roller: F32,
  fold: F32,
  blur: F32,
) {
  sheet = Box { ..plate.grown(margin), center: plate.center - vec2(0, lifted * 900) }
  sheet.grown(30).paint(edit pass, (_, at) => {
    place = at - sheet.center + plate.center
    squeezed = smoothstep(10, -10, at.x - roller)
    showing = 1 - exp(-ink_at(print, vec2(plate_width - place.x, place.y)) / 5_000)
    color = blank(place, -squeezed) * (0.94 - showing * squeezed * 0.22)
    lying = over(color.with_alpha(coverage(torn_edge(place), blur)), sheet.shadow(at, 5))
    faded(lying, coverage(fold - at.x, blur))
  })
}

fn draw_roller(edit pass: RenderPass, x: F32, opacity: F32, blur: F32) {
  drum = Box { center: vec2(x, plate.center.y), half: vec2(62, 372) }
  drum.grown(90).paint(edit pass, (_, at) => {
    across = (at.x - x) / drum.half.x
    turned = noise(vec2(across * 9 + across.powi(3) * 9 - x * 0.15, at.y * 0.01))
    light = (1.05 - across * across) * (0.16 + turned * 0.1)
      + exp(-((across + 0.35) / 0.16).powi(2)) * 0.55
    steel = (rgb(0.8, 0.86, 0.95) * light).with_alpha(coverage(drum.distance_to(at, 8), blur))
    faded(over(steel, drum.shadow(at, 28)), opacity)
  })
}

inline fn ink_at(print: Grid<Amount>, place: Vec2) -> F32 {
  corner = (place - 0.5).map(floor)
  (x, y) = (corner.x.to_int_clamped(-1, 16_384), corner.y.to_int_clamped(-1, 16_384))
  share = place - 0.5 - corner
  above = mix(F32(print.at(x, y)), F32(print.at(x + 1, y)), share.x)
  below = mix(F32(print.at(x, y + 1)), F32(print.at(x + 1, y + 1)), share.x)
  mix(above, below, share.y) * coverage(plate.distance_to(place, 5), 1)
}

// Handmade paper. The plate leaves its outline in it, which is sunk if `dent` is 1.0 and raised if
// it's -1.0.
fn blank(place: Vec2, dent: F32) -> Rgb {
  tooth = noise(place * 0.7) * 0.06 + noise(place * 0.02) * 0.04 + sin(place.y * 1.4) * 0.008
  plate_mark = exp(-(plate.distance_to(place, 5) / 2.2).powi(2)) * plate.facing(place, 5)
  cream * (0.96 + tooth - plate_mark * dent * 0.26)
}

fn torn_edge(place: Vec2) -> F32 {
  plate.grown(margin).distance_to(place, 3)
    + noise(place * 0.06) * 2.4
    + noise(place * 0.4) * 1.2
    - 2
}
