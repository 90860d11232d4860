import ./tests/helpers/small_plate { rosins }

// The percentage of a square of 40 cells that's under grains.
fn cover(grains: Grid<Bool>, left: Int, top: Int) -> Int {
  List.filled_by(1_600, k => grains.at(left + k % 40, top + k / 40)).count(it => it) / 16
}

// The percentage of cells that are in one dusting just as they are in another, a little further on.
fn likeness(a: Grid<Bool>, b: Grid<Bool>, right: Int, down: Int) -> Int {
  List
      .filled_by(40_000, k => (k % 200, k / 200))
      .count(((x, y)) => a.at(x, y) == b.at(x + right, y + down))
    / 400
}

// The average length of a run of covered cells along the rows.
fn grain_width(grains: Grid<Bool>) -> F64 {
  cells = grains.cells.items()
  ends = List.filled_by(cells.size - 1, k => cells[k] and not cells[k + 1]).count(it => it)
  F64(cells.count(it => it)) / F64(ends)
}

test "grains cover 35% to 65% of each square of 40 cells on a whole plate" {
  grains = dust(720, 540, rosins[each(0, 1)], each(0, 4_000_000_000))
  for top in 0..=500 by 20 {
    for left in 0..=680 by 20 { expect 35 <= cover(grains, left, top) < 65 }
  }
}

test "however the grains fall, they cover about half of the metal" (seed: u32) {
  for rosin in rosins { expect 40 <= cover(dust(40, 40, rosin, seed), 0, 0) < 60 }
}

test "coarse grains are about twice as wide as fine ones" {
  widths = rosins.map(rosin => grain_width(dust(200, 200, rosin, 7)))
  expect 1.7 < widths[1] / widths[0] < 2.3
}

test "the next dusting is no more like this one than chance would make it" {
  (rosin, seed): (Ground, u32) = (rosins[each(0, 1)], each(0, 1, 999))
  expect 47 <= likeness(dust(200, 200, rosin, seed), dust(200, 200, rosin, seed + 1), 0, 0) < 53
}

test "the grains repeat at no distance and in no direction" {
  grains = dust(230, 230, rosins[each(0, 1)], 3)
  for down in 0..=12 {
    for right in -12..=12 {
      if max(down, right.abs()) >= 8 { expect 46 <= likeness(grains, grains, right, down) < 54 }
    }
  }
}
