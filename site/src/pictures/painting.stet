// The plan for an aquatint, which is stopped out from its whites to its darks.
import shading { Vec2, vec2 }
import ../look/bench { plate_height, plate_width }
import ../strokes { Brush, Stroke, Tool }
import ./sketch { frame }

// How many of the three dips a part of the picture gets, from none to all.
pub type Shade = white | pale | middle | dark

// `seed` decides where the rosin falls. The darks are never painted.
pub data Painting { seed: u32, whites: List<Stroke>, pales: List<Stroke>, middles: List<Stroke> }

// The finest brush is tried at places this many cells apart, so that its rows overlap.
const pace = 3
const longest_stroke: F32 = 160

// The plate's margin is left white.
pub fn plan(seed: Int, shade_at: fn(Vec2) -> Shade) -> Painting {
  var painting = Painting { seed: u32.wrap(seed), whites: [], pales: [], middles: [] }
  columns = plate_width / pace
  for row in 0..plate_height / pace {
    for step in 0..columns {
      column = if row % 2 == 0 { step } else { columns - 1 - step }
      at = (vec2(F32(column), F32(row)) + 0.5) * pace
      match if frame.distance_to(at, 0) < 0 { shade_at(at) } else { Shade.white } {
        :white => dab(edit painting.whites, at)
        :pale => dab(edit painting.pales, at)
        :middle => dab(edit painting.middles, at)
        :dark => {}
      }
    }
  }

  painting
}

// Carries the last stroke on to a place, if that's the next along its row.
fn dab(edit made: List<Stroke>, at: Vec2) {
  if made.last() is some(last)
      and last.to.y == at.y
      and (last.to.x - at.x).abs() <= pace
      and last.length() < longest_stroke {
    made[made.size - 1].to = at
  } else {
    made.push(Stroke { ..Tool.brush.stroke(at, at), radius: Brush.fine.radius() })
  }
}
