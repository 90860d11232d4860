fn is_brushed(made: [Stroke], x: F32) -> Bool {
  made.any(stroke => stroke.distance_to(vec2(x, 200)) < stroke.radius)
}

test "the light part is stopped out first and the medium next, and the deep part never" {
  picture = finish(Sketch(1), Vec2.zero(), at => if at.x < 200 {
    :light
  } else if at.x < 400 {
    :medium
  } else {
    :deep
  })

  places: [F32; 3] = [100, 300, 403]
  expect places.map(x => is_brushed(picture.first_stopping, x)) == [true, false, false]
  expect places.map(x => is_brushed(picture.second_stopping, x)) == [false, true, false]
}
