import ../workshop { Workshop }

test "each shade is sealed in its turn with no cell missed, and the margin with the whites" {
  set_time_limit(2m)
  painting = plan(1, at => Shade.all[(at.x / 180).to_int_clamped(0, 3)])
  var shop = Workshop(720, 90)
  shop.lay_ground(:fine_rosin, painting.seed)
  for k, made in [painting.whites, painting.pales, painting.middles] {
    shop.work(made.filter(stroke => stroke.to.y < 93))
    for y in 0..90 {
      for x in 0..720 {
        edge = 180 * (k + 1)
        cover = shop.plate.covers.at(x, y)
        if x < edge or x > 700 or y < 20 { expect cover.resist.opening == 0 }
        if edge + 1 < x < 697 and y > 22 { expect cover.look.varnish == 0 }
      }
    }
  }
}
