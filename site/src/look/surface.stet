// The plate's cells, copied into textures so that shaders can blend smoothly between them.
import graphics as g
import shading { Vec2, exp, mix, rgba, saturate, smoothstep, transparent }
import ../copper { capacity, thickness, whole }
import ../cover { Cover }
import ../workshop { Workshop }
import ./bench { plate_height, plate_size, plate_width }

pub type Surface { relief: g.Texture, liquid: g.Texture, ground: g.Texture }

// `depth`, `ink` and `hollow` are shares of the plate's thickness. The rest go from 0.0 to 1.0.
// `old_line` is how plainly earlier lines and aquatints show through the cover.
pub data Point {
  depth: F32,
  bare: F32,
  varnish: F32,
  ink: F32,
  hollow: F32,
  spent_film: F32,
  spent_bath: F32,
  dust: F32,
  old_work: F32,
}

// Covered work shows more plainly the darker it would print, so it stands out from any paler tone.
// An aquatint is kept dim, or it would drown the lines, and the faintest of those get a lift.
fn plainness(hold: F32, line_hold: F32) -> F32 {
  line = darkness(line_hold)
  max(darkness(hold) * 0.6, mix(line, smoothstep(0.05, 0.3, line), 0.25))
}

// About how dark this much ink prints, from 0.0 to 1.0.
fn darkness(ink: F32) -> F32 { 1 - exp(-ink / 2_000) }

// Seen closely, the edge of a scratch is sharper than the cells are. From afar, a bright line looks
// wider than it is, so it's thinned a little.
pub fn Point.seen_bare(self, blur: F32) -> F32 {
  mix(smoothstep(0.3, 0.55, @bare), @bare * (0.6 + @bare * 0.4), saturate(blur * 1.6 - 0.3))
}

// The metal that a tool has bared, without the gaps between grains.
pub fn Point.seen_scratch(self, blur: F32) -> F32 { @seen_bare(blur) * (1 - @dust) }

pub fn Surface.new() -> Surface {
  Surface { relief: blank(), liquid: blank(), ground: blank() }
}

fn blank() -> g.Texture {
  g.create_texture_by_drawing(
    plate_width,
    plate_height,
    transparent,
    (edit _) => {},
    sampler: g.Sampler { repeats: false, mipmaps: false },
  )
}

pub fn Surface.refresh(self, shop: Workshop) {
  g.redraw_textures([@relief, @liquid, @ground], transparent, (edit pass) => {
    pass.fill_with_output(:replace, pixel => {
      (x, y) = (pixel.column(), pixel.row())
      cell = shop.plate.cells.at(x, y)
      Cover { resist, look } = shop.plate.covers.at(x, y)
      hold = F32(look.old_work.hold) / thickness
      g.Output {
        color: rgba(
          F32(cell.depth()) / thickness,
          F32(resist.bare(cell.metal)) / whole,
          F32(look.varnish) / whole,
          F32(shop.inks.at(x, y).amount) / thickness,
        ),
        second: rgba(
          F32(resist.hollow(cell.metal)) / thickness,
          F32(cell.spent_film) / capacity,
          F32(cell.spent_bath) / capacity,
          0,
        ),
        third: rgba(F32(look.dust) / whole, hold, if look.old_work.is_line { hold } else { 0 }, 0),
      }
    })
  })
}

pub inline fn Surface.at(self, at: Vec2) -> Point {
  (relief, liquid) = (@relief.sample(at / plate_size), @liquid.sample(at / plate_size))
  ground = @ground.sample(at / plate_size)
  Point {
    depth: relief.r,
    bare: relief.g,
    varnish: relief.b,
    ink: relief.a,
    hollow: liquid.r,
    spent_film: liquid.g,
    spent_bath: liquid.b,
    dust: ground.r,
    old_work: plainness(ground.g * thickness, ground.b * thickness),
  }
}

// The point that's a little nearer the window. Comparing the two shows which way a slope faces.
pub inline fn Surface.beside(self, at: Vec2) -> Point { @at(at + bench.to_window * 0.8) }
