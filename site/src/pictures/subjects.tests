import ../look/bench { plate }

test "every picture fits on the plate, and has parts for each of the three dips" {
  set_time_limit(3m)
  picture = draw(each(0..6))
  expect 2_000 < picture.lines.size < 15_000
  expect picture.lines.all(
    line => plate.distance_to(line.from, 0) < -5 and plate.distance_to(line.to, 0) < -5
  )

  var counts = [0, 0, 0]
  for k in 0..picture.lines.size by 20 {
    at = picture.lines[k].to
    stopped = [picture.first_stopping, picture.second_stopping].find_where(
      made => made.any(stroke => stroke.distance_to(at) < stroke.radius)
    )
    counts[stopped else 2] += 1
  }

  expect counts.all(count => count >= 3)
}

test "a subject comes out differently the next time" {
  set_time_limit(3m)
  seed = each(0..3)
  expect draw(seed).lines != draw(seed + 3).lines
}

test "one picture in three has an aquatint, with much to paint at each step" {
  set_time_limit(3m)
  seed = each(0..6)
  aquatint = draw(seed).aquatint
  expect (aquatint is not none) == (seed % 3 == 1)
  if aquatint is some(it) {
    lengths = [it.whites, it.pales, it.middles].map(made => made.sum(line => F64(line.length())))
    expect lengths.all(length => length > 10_000.0) and lengths.sum() < 115_000.0
  }
}
