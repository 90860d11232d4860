import ./strokes { Tool }

fn step_for(edit current: Current, steps: Int) {
  for _ in 0..steps { current.step() }
}

test "a feather drags the liquid after it, and its wake dies down" {
  var stirred = Current(360, 360), calm = Current(360, 360)
  middle = vec2(180, 180)
  stirred.stir(Tool.feather.stroke(vec2(180, 150), middle))
  step_for(edit stirred, 1)
  step_for(edit calm, 1)
  wake = stirred.velocity_at(middle) - calm.velocity_at(middle)
  expect wake.y > 0.1 and wake.x.abs() < 0.02

  step_for(edit stirred, 300)
  step_for(edit calm, 300)
  expect (stirred.velocity_at(middle) - calm.velocity_at(middle)).length() < 0.01
}

test "no amount of stirring makes the liquid too fast to trade" {
  var current = Current(360, 360)
  for _ in 0..200 {
    current.stir(Tool.feather.stroke(vec2(100, 180), vec2(180, 180)))
  }

  current.step()
  expect current.velocities.cells.items().all(velocity => velocity.max_abs_component() < 0.5)
}
