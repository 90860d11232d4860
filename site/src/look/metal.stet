// How the plate looks from above: copper, and the wax, rosin, varnish or ink that's on it.
import graphics { RenderPass }
import shading { Rgb, Vec2, black, clamp, exp, noise, rgb, saturate, smoothstep, sqrt, vec2 }
import ./bench { coverage, over, plate }
import ./surface { Point, Surface }

pub const polished = rgb(0.86, 0.32, 0.125)
pub const smoked_wax = rgb(0.011, 0.0075, 0.006)
pub const varnish = rgb(0.15, 0.018, 0.012)
pub const wet_ink = rgb(0.006, 0.006, 0.008)

// Covered grooves are blue, so they can't be taken for scratches. They're chalky under wax,
// violet under varnish and dark under rosin, so even a broad tone shows what covers it.
const whiting = rgb(0.28, 0.45, 0.72)
const violet = rgb(0.24, 0.2, 0.8)
const shadow_blue = rgb(0.002, 0.012, 0.06)

const rosin = rgb(0.6, 0.52, 0.3)
const raw_copper = rgb(0.62, 0.13, 0.025)

const corner: F32 = 5
const bevel: F32 = 3.5

// `covered` and `dipped` go from 0.0 to 1.0 as a ground is laid and as the plate goes in the bath.
// `blur` is the width of a pixel.
pub fn draw(edit pass: RenderPass, surface: Surface, covered: F32, dipped: F32, blur: F32) {
  plate.grown(20).paint(edit pass, (_, at) => {
    (point, beside) = (surface.at(at), surface.beside(at))
    shine = sheen(at)
    metal = copper_at(at, point, beside, shine)
    inked = with_ink(metal, point, shine)

    // A ground melts off in patches.
    melting = smoothstep(-0.15, 0.15, covered * 1.4 - 0.2 - noise(at * 0.012))
    ground = ground_at(at, point, beside, shine, dipped, metal, blur)
    face = inked.mix(ground, melting)

    outside = plate.distance_to(at, corner)
    edge = polished * (0.45 + 0.55 * plate.facing(at, corner)) + polished * 0.12
    color = face.mix(edge, coverage(-bevel - outside, blur))
    is_solid = smoothstep(1, 0.99, point.depth)
    over(color.with_alpha(coverage(outside, blur) * is_solid), plate.shadow(at, 5))
  })
}

// How much of the window is reflected here. Polishing has drawn it out in fine streaks.
fn sheen(at: Vec2) -> F32 {
  across = (at.x + at.y * 0.65) / 1000 + (noise(vec2(at.x * 0.012, at.y * 0.9)) - 0.5) * 0.05
  exp(-((across - 0.36) / 0.2).powi(2)) + 0.45 * exp(-((across - 0.8) / 0.11).powi(2))
}

// Bitten copper is matte, and darkens as less light gets down to it.
fn copper_at(at: Vec2, point: Point, beside: Point, shine: F32) -> Rgb {
  mirror = polished * (0.52 + shine * 0.5) + rgb(0.1, 0.15, 0.1) * (shine * shine)
  matte = rgb(0.8, 0.31, 0.14) * ((0.85 + noise(at * 0.9) * 0.3) / (1 + point.depth * 3))
  slope = clamp((beside.depth - point.depth) * 14, -0.6, 0.7)
  mirror.mix(matte, smoothstep(0, 0.05, point.depth)) * (1 + slope)
}

fn with_ink(metal: Rgb, point: Point, shine: F32) -> Rgb {
  metal.mix(wet_ink * (1 + shine * 2.5), 1 - exp(-point.ink * 55))
}

// From afar, shallow gaps in rosin blend with its grains, so that lines and scratches stand out.
fn ground_at(
  at: Vec2,
  point: Point,
  beside: Point,
  shine: F32,
  dipped: F32,
  metal: Rgb,
  blur: F32,
) -> Rgb {
  cover = cover_at(at, point, beside, shine, dipped)
  haze = saturate(blur * 1.2 - 0.25) * 0.7 * smoothstep(0.45, 0, point.hollow)
  open_rosin = point.dust * (1 - point.varnish)
  open = metal.mix((metal * 0.6).mix(cover * 0.8, haze), open_rosin)

  // Bright copper is nearly as pale as rosin, so a scratch through that has a redder edge.
  scratch_edge = smoothstep(0, 0.9, 4 * point.dust * (1 - point.dust)) * (1 - point.varnish)
  old_color = whiting.mix(shadow_blue, point.dust).mix(violet, point.varnish)
  ground = cover.mix(open, point.seen_bare(blur)).mix(raw_copper, scratch_edge)
  mix_by_eye(ground, old_color, point.old_work * saturate(1 - point.bare * (1 - point.dust) * 3))
}

// Equal steps of `share` look about equal, as they wouldn't if amounts of light were mixed.
fn mix_by_eye(a: Rgb, b: Rgb, share: F32) -> Rgb {
  seen = a.max(black).map(sqrt).mix(b.map(sqrt), share)
  seen * seen
}

// Wax turns amber where it has lifted off the metal, and a grain is lit on the window's side.
fn cover_at(at: Vec2, point: Point, beside: Point, shine: F32, dipped: F32) -> Rgb {
  smoke = noise(at * 0.008) * 0.7 + noise(at * 0.03) * 0.3
  wax = smoked_wax * (0.7 + smoke * 0.8 + shine * 0.9)
    + polished * (saturate(point.hollow * 14) * 0.05)
  grain = rosin * (0.7 + shine * 0.2 + beside.bare * 0.45)

  lit_rim = saturate(point.varnish - beside.varnish)
  coat = varnish * ((0.55 + shine * 0.5 + smoke * 0.3) / (1 + point.depth * 22))
    + rgb(0.3, 0.16, 0.12) * (lit_rim * lit_rim)

  // Little red light gets through the bath, so varnish goes dark there.
  submerged = coat * rgb(0.13, 0.35, 0.9)
  wax.mix(grain, point.dust).mix(coat.mix(submerged, dipped), point.varnish)
}
