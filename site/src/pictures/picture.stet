// A finished drawing, with the plan for biting it in three dips.
import shading { Vec2, direction, vec2 }
import ../strokes { Stroke, Tool }
import ./sketch { Sketch, frame }

// How many of the dips a part of the picture gets: one, two or all three.
pub type Bite = light | medium | deep

// `detail` is a place that's worth a close look.
pub data Picture {
  lines: List<Stroke>,
  first_stopping: List<Stroke>,
  second_stopping: List<Stroke>,
  detail: Vec2,
}

// The points that the needle passes through, for each of the letters S, T, E and T.
const signature: List<List<(Int, Int)>> = [
  [(8, 2), (5, 0), (1, 1), (0, 4), (7, 8), (8, 11), (4, 13), (0, 11)],
  [(0, 0), (10, 0), (5, 0), (5, 13)],
  [(8, 0), (0, 0), (0, 6), (6, 6), (0, 6), (0, 13), (8, 13)],
  [(0, 0), (10, 0), (5, 0), (5, 13)],
]

const brush_radius: F32 = 6

pub fn finish(take sketch: Sketch, detail: Vec2, bite_at: pure fn(Vec2) -> Bite) -> Picture {
  (low, high) = (frame.center - frame.half, frame.center + frame.half)
  sketch.path([low, vec2(high.x, low.y), high, vec2(low.x, high.y), low])
  sign(edit sketch)
  Picture {
    lines: sketch.strokes,
    first_stopping: cover(at => bite_at(at) == :light, _ => true),
    second_stopping: cover(at => bite_at(at) != :deep, at => bite_at(at) == :medium),
    detail,
  }
}

// The signature is written backward, so that it reads the right way in the print.
fn sign(edit sketch: Sketch) {
  for k, letter in signature {
    sketch.path(letter.map(((x, y)) => vec2(F32(84 - k * 15 - x) + F32(y) * 0.2, F32(514 + y))))
  }
}

// Brushes back and forth over the picture, wherever the whole brush fits in what's allowed.
fn cover(is_allowed: fn(Vec2) -> Bool, is_needed: fn(Vec2) -> Bool) -> List<Stroke> {
  var made = List<Stroke>()
  for row in 0..=60 {
    var run = List<Vec2>()
    for step in 0..=170 {
      column = if row % 2 == 0 { step } else { 170 - step }
      at = frame.center - frame.half + vec2(F32(column) * 4, F32(row) * 8.1)
      fits = is_needed(at)
        and [0, 1, 2, 3, 4].all(
          k => is_allowed(at + direction(F32(k) * 1.257) * (brush_radius - 1))
        )
      if fits { run.push(at) }
      if (not fits or step == 170 or run.size > 40) and not run.is_empty() {
        made.push(Stroke { ..Tool.brush.stroke(run[0], run[run.size - 1]), radius: brush_radius })
        run.clear()
      }
    }
  }

  made
}
