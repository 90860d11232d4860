// A finished drawing, with the plan for biting it in three dips.
import math { tau }
import shading { Vec2, direction, vec2 }
import ../strokes { Stroke, Tool }
import ./painting { Painting }
import ./sketch { Sketch, frame }

// How many of the dips a part of the picture gets: one, two or all three.
pub type Bite = light | medium | deep

// `detail` is a place that's worth a close look. A picture may get an aquatint over its lines.
pub data Picture {
  lines: List<Stroke>,
  first_stopping: List<Stroke>,
  second_stopping: List<Stroke>,
  detail: Vec2,
  aquatint: Painting? = none,
}

// The points that the needle passes through, for each of the letters S, T, E and T.
const signature: List<List<(Int, Int)>> = [
  [(8, 2), (5, 0), (1, 1), (0, 4), (7, 8), (8, 11), (4, 13), (0, 11)],
  [(0, 0), (10, 0), (5, 0), (5, 13)],
  [(8, 0), (0, 0), (0, 6), (6, 6), (0, 6), (0, 13), (8, 13)],
  [(0, 0), (10, 0), (5, 0), (5, 13)],
]

// The brush is tried at this many places down and across.
const rows = 60
const columns = 170
const brush_radius: F32 = 6

pub fn finish(take sketch: Sketch, detail: Vec2, bite_at: pure fn(Vec2) -> Bite) -> Picture {
  sign(edit sketch)
  var first_stopping = List<Stroke>(), second_stopping = List<Stroke>()
  for row in 0..=rows {
    for (bite, stroke) in runs(row, bite_at) {
      if bite == :light { first_stopping.push(stroke) }
      if bite == :medium { second_stopping.push(stroke) }
    }
  }

  second_stopping.push(Stroke { ..Tool.brush.stroke(vec2(28, 521), vec2(86, 521)), radius: 12 })
  Picture { lines: sketch.strokes, first_stopping, second_stopping, detail }
}

// The signature is written backward, so that it reads the right way in the print.
fn sign(edit sketch: Sketch) {
  for k, letter in signature {
    sketch.path(letter.map(((x, y)) => vec2(F32(84 - k * 15 - x) + F32(y) * 0.2, F32(514 + y))))
  }
}

// Cuts a row into strokes of the brush, each with the deepest bite that anything under it needs.
// Rows run left and right by turns.
fn runs(row: Int, bite_at: pure fn(Vec2) -> Bite) -> List<(Bite, Stroke)> {
  var found = List<(Bite, Stroke)>()
  for step in 0..=columns {
    column = if row % 2 == 0 { step } else { columns - step }
    at = frame.center + frame.half * (vec2(F32(column) / columns, F32(row) / rows) * 2 - 1)
    bite = deepest_under_brush(at, bite_at)
    if found.last() is some((last_bite, last)) and last_bite == bite and last.length() < 160 {
      found[found.size - 1].1.to = at
    } else {
      found.push((bite, Stroke { ..Tool.brush.stroke(at, at), radius: brush_radius }))
    }
  }

  found
}

fn deepest_under_brush(at: Vec2, bite_at: pure fn(Vec2) -> Bite) -> Bite {
  var deepest = bite_at(at)
  for k in 0..5 {
    bite = bite_at(at + direction(F32(k) * tau / 5) * (brush_radius - 1))
    if Int(bite) > Int(deepest) { deepest = bite }
  }

  deepest
}
