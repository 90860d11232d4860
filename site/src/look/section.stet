// A cut through the plate along one row, which shows how deep a groove is and how far it has crept
// under its cover. Here y is the distance below the plate's first surface.
import graphics { RenderPass }
import shading { Camera2d, Quad, Rgb, Rgba, Vec2, mix, noise, rgb, saturate, smoothstep, vec2 }
import ../bubbles { Bubble, Bubbles }
import ./bath
import ./bench { coverage, faded, over, plate }
import ./metal
import ./paper
import ./surface { Point, Surface }

// Depths are drawn larger than life.
const thickness: F32 = 22
const wax_thickness: F32 = 1.5
const grain_height: F32 = 2
const headroom: F32 = 7

const air = rgb(0.62, 0.58, 0.5)

// Rosin is only pale on its surface.
const amber = rgb(0.34, 0.2, 0.02)

// The cut runs through `middle`, and is `width` cells long. `covered` and `dipped` go from 0.0 to
// 1.0.
pub data Cut { middle: Vec2, width: F32, covered: F32, dipped: F32, blur: F32 }

pub const height = headroom + thickness

pub fn Cut.draw(self, edit pass: RenderPass, surface: Surface, bubbles: Bubbles) {
  pass.camera = Camera2d {
    top_left: vec2(@middle.x - @width / 2, -headroom),
    size: vec2(@width, height),
  }

  pass.fill(pixel => {
    at = pixel.position_2d()
    point = surface.at(@place(at.x))
    air.mix(
      liquid(point.spent_bath).mix(liquid(point.spent_film), smoothstep(-2.5, 0, at.y)),
      @dipped,
    )
  })

  pass.draw_quads(
    bubbles.squares.cells,
    :alpha,
    bubble => Quad.square(@center_of(bubble, surface), @radius_of(bubble) * 1.5),
    (pixel, bubble) => {
      bath.bubble_color(
        pixel.position_2d() - @center_of(bubble, surface),
        @radius_of(bubble),
        bubble.risen,
        @blur,
      )
    },
  )
  pass.fill_with_alpha(:alpha, pixel => {
    (at, place) = (pixel.position_2d(), @place(pixel.position_2d().x))
    faded(@solids(at, surface.at(place)), coverage(plate.distance_to(place, 0), @blur))
  })
}

// Over the newest print, the cut shows the part of the plate that printed it.
fn Cut.place(self, x: F32) -> Vec2 { vec2(min(x, 2 * paper.hinge - x), @middle.y) }

fn liquid(spent: F32) -> Rgb {
  rgb(0.42, 0.8, 0.72).mix(rgb(0.02, 0.24, 0.6), bath.blueness(spent * 0.6))
}

fn Cut.radius_of(self, bubble: Bubble) -> F32 {
  max(bubble.radius.powi(2) - (bubble.at.y - @middle.y).powi(2), 0).sqrt()
}

// A bubble sits on the metal until it lets go.
inline fn Cut.center_of(self, bubble: Bubble, surface: Surface) -> Vec2 {
  floor = surface.at(bubble.at).depth * thickness
  vec2(bubble.at.x, floor - 0.6 - bubble.risen * (floor + headroom * 2))
}

fn Cut.solids(self, at: Vec2, point: Point) -> Rgba {
  floor = point.depth * thickness
  grain = noise(at * vec2(0.5, 3)) * 0.12
  cut_face =
    metal.polished * (0.92 + grain - at.y * 0.026 + smoothstep(0.7, 0, at.y - floor) * 0.25)
  copper = cut_face.with_alpha(@between(floor, thickness, at.y))

  // Wax fills a groove, but a grain is a bead that sits on whatever it fell on.
  bed = floor - point.hollow * thickness
  bead = bed - grain_height * saturate(1 - point.bare * 2).sqrt()
  top = mix(-wax_thickness * (1 + point.varnish * 0.8), bead, point.dust * (1 - point.varnish))
  roof = @between(top, bed, at.y) * smoothstep(0.5, 0.38, point.bare)
  ground = (metal.smoked_wax * 2).mix(amber, point.dust)
  cover = ground.mix(metal.varnish, point.varnish).with_alpha(roof * @covered)

  inked = @between(floor - point.ink * thickness, floor + 1, at.y) * saturate(point.ink * 200)
  over(copper, over(cover, metal.wet_ink.with_alpha(inked * (1 - @covered))))
}

fn Cut.between(self, top: F32, bottom: F32, y: F32) -> F32 {
  saturate(coverage(top - y, @blur) - coverage(bottom - y, @blur))
}
