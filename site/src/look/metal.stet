// How the plate looks from above: copper, and the wax, varnish or ink that's on it.
import graphics { RenderPass }
import shading { Rgb, Vec2, clamp, exp, noise, rgb, saturate, smoothstep, vec2 }
import ./bench { coverage, over, plate }
import ./surface { Point, Surface }

pub const polished = rgb(0.86, 0.32, 0.125)
pub const smoked_wax = rgb(0.011, 0.0075, 0.006)
pub const varnish = rgb(0.15, 0.018, 0.012)
pub const wet_ink = rgb(0.006, 0.006, 0.008)

const corner: F32 = 5
const bevel: F32 = 3.5

// `waxed` and `dipped` go from 0.0 to 1.0 as the wax is laid and as the plate goes in the bath.
// `blur` is the width of a pixel.
pub fn draw(edit pass: RenderPass, surface: Surface, waxed: F32, dipped: F32, blur: F32) {
  plate.grown(20).paint(edit pass, (_, at) => {
    (point, beside) = (surface.at(at), surface.beside(at))
    shine = sheen(at)
    metal = copper_at(at, point, beside, shine)
    inked = with_ink(metal, point, shine)

    // Wax melts off in patches.
    melting = smoothstep(-0.15, 0.15, waxed * 1.4 - 0.2 - noise(at * 0.012))
    covered = wax_at(at, point, beside, shine, dipped).mix(metal, point.seen_bare(blur))
    face = inked.mix(covered, melting)

    outside = plate.distance_to(at, corner)
    edge = polished * (0.45 + 0.55 * plate.facing(at, corner)) + polished * 0.12
    color = face.mix(edge, coverage(-bevel - outside, blur))
    is_solid = smoothstep(1, 0.99, point.depth)
    over(color.with_alpha(coverage(outside, blur) * is_solid), plate.shadow(at, 5))
  })
}

// How much of the window is reflected here. Polishing has drawn it out in fine streaks.
fn sheen(at: Vec2) -> F32 {
  across = (at.x + at.y * 0.65) / 1000 + (noise(vec2(at.x * 0.012, at.y * 0.9)) - 0.5) * 0.05
  exp(-((across - 0.36) / 0.2).powi(2)) + 0.45 * exp(-((across - 0.8) / 0.11).powi(2))
}

// Bitten copper is matte, and darkens as less light gets down to it.
fn copper_at(at: Vec2, point: Point, beside: Point, shine: F32) -> Rgb {
  mirror = polished * (0.52 + shine * 0.5) + rgb(0.1, 0.15, 0.1) * (shine * shine)
  matte = rgb(0.8, 0.31, 0.14) * ((0.85 + noise(at * 0.9) * 0.3) / (1 + point.depth * 3))
  slope = clamp((beside.depth - point.depth) * 14, -0.6, 0.7)
  mirror.mix(matte, smoothstep(0, 0.05, point.depth)) * (1 + slope)
}

fn with_ink(metal: Rgb, point: Point, shine: F32) -> Rgb {
  metal.mix(wet_ink * (1 + shine * 2.5), 1 - exp(-point.ink * 55))
}

// The wax is thin enough to show old grooves, and turns amber where it has lifted off the metal.
fn wax_at(at: Vec2, point: Point, beside: Point, shine: F32, dipped: F32) -> Rgb {
  smoke = noise(at * 0.008) * 0.7 + noise(at * 0.03) * 0.3
  ground = smoked_wax * (0.7 + smoke * 0.8 + shine * 0.9)
    + polished * (0.05 * smoothstep(0, 0.1, point.depth) + saturate(point.hollow * 14) * 0.05)

  lit_rim = saturate(point.varnish - beside.varnish)
  coat = varnish * ((0.55 + shine * 0.5 + smoke * 0.3) / (1 + point.depth * 22))
    + rgb(0.3, 0.16, 0.12) * (lit_rim * lit_rim)

  // Little red light gets through the bath, so varnish goes dark there but for its grooves.
  submerged = coat * rgb(0.13, 0.35, 0.9) + polished * (0.13 * smoothstep(0.004, 0.05, point.depth))
  ground.mix(coat.mix(submerged, dipped), point.varnish)
}
