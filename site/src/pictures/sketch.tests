const patch = Box { center: vec2(300, 200), half: vec2(60, 40) }

fn length_drawn(tone: F32) -> F32 {
  var sketch = Sketch(1)
  sketch.hatch(patch, 0.7, 4, _ => tone)
  expect sketch.strokes.all(
    stroke => patch.distance_to(stroke.from, 0) < 0 and patch.distance_to(stroke.to, 0) < 0
  )
  sketch.strokes.map(stroke => stroke.length()).sum()
}

test "hatching stays in its box, and is denser for a darker tone" {
  expect length_drawn(0) == 0
  expect 900 < length_drawn(0.5) < 1_400

  // The patch has room for 120 * 80 / 4 cells of line.
  expect 2_200 < length_drawn(1.1) < 2_500
}

test "a line is broken where it's hidden" {
  var sketch = Sketch(1)
  sketch.line(vec2(100, 100), vec2(300, 100), at => (at.x - 200).abs() > 20)
  expect sketch.strokes.all(stroke => stroke.distance_to(vec2(200, 100)) > 19)
  expect sketch.strokes.any(stroke => stroke.distance_to(vec2(250, 100)) < 2)
}
