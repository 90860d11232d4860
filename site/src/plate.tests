import ./copper { Copper, Spent }
import ./strokes { Tool }
import ./tests/helpers/small_plate { total_copper, upright }

// `soak`'s claims take the cells that are shielded as given. This can't be a tested claim there,
// since the page's tests would try it too, and only the GPU can read their grids.
fn soak_once(edit plate: Plate) {
  tested claim every y in 0..plate.cells.height {
    every x in 0..plate.cells.width {
      plate.conditions.at(x, y).is_shielded == old plate.bubbles.shield(x, y)
    }
  }

  plate.soak()
}

fn soak_for(edit plate: Plate, steps: Int) {
  for _ in 0..steps { soak_once(edit plate) }
}

fn depth(plate: Plate, x: Int) -> Int { plate.cells.at(x, 8).depth() }

fn is_bare(plate: Plate, x: Int) -> Bool {
  plate.covers.at(x, 8).resist.bare(plate.cells.at(x, 8).metal) == whole
}

test "the bath leaves a fully waxed plate alone" {
  var plate = Plate(40, 16)
  soak_for(edit plate, 50)
  expect plate.cells.cells.items().all(cell => cell == Cell {})
}

test "a longer dip bites a line deeper, and only there" {
  var plate = Plate(40, 16)
  plate.mark([upright(:needle, 10.5)])
  soak_for(edit plate, 100)
  first = depth(plate, 10)
  soak_for(edit plate, 100)
  expect 1_500 < first < 2_400 and first * 18 / 10 < depth(plate, 10) <= first * 21 / 10
  expect depth(plate, 14) == 0
}

test "a line that's stopped out stays as it was while another deepens" {
  var plate = Plate(60, 16)
  plate.mark([upright(:needle, 10.5), upright(:needle, 50.5)])
  soak_for(edit plate, 100)
  stopped = depth(plate, 10)
  plate.mark([upright(:brush, 10)])
  soak_for(edit plate, 200)
  expect depth(plate, 10) == stopped and depth(plate, 50) > stopped * 2
}

test "a new ground protects the old lines" {
  var plate = Plate(40, 16)
  plate.mark([upright(:needle, 10.5)])
  soak_for(edit plate, 400)
  before = plate.cells.cells.items().map(cell => cell.metal)
  plate.lay_ground(:wax, seed: 0)
  soak_for(edit plate, 100)
  expect plate.cells.cells.items().map(cell => cell.metal) == before
}

test "close lines undercut the wax between them and merge, and distant ones don't" {
  var plate = Plate(50, 16)
  plate.mark([upright(:needle, 10.5), upright(:needle, 14.5), upright(:needle, 34.5)])
  soak_for(edit plate, 100)
  expect depth(plate, 12) == 0

  soak_for(edit plate, 600)
  expect depth(plate, 12) > 0 and not is_bare(plate, 12)

  soak_for(edit plate, 800)
  expect is_bare(plate, 11) and is_bare(plate, 12) and is_bare(plate, 13)
  expect depth(plate, 24) == 0
}

test "a bath that's all spent stops biting, though bare metal is left" {
  var plate = Plate(8, 10)
  plate.mark([upright(:scraper, 4)])
  soak_for(edit plate, 9_000)
  worn = depth(plate, 4)
  soak_for(edit plate, 500)
  expect depth(plate, 4) == worn and copper.capacity < worn < 40_000
}

test "copper adds up, whatever is drawn between dips" (work: List<(Tool, u8, u8, u8)>) {
  var plate = Plate(12, 9)
  for (tool, x, y, steps) in work {
    plate.mark([tool.stroke(vec2(F32(x % 12), 0), vec2(6, F32(y % 9)))])

    // Checking what's shielded as well would halve this test's runs.
    for _ in 0..steps % 16 { plate.soak() }
    expect total_copper(plate.cells.cells.items()) == 12 * 9 * copper.thickness
  }
}

// A plate whose left half is bare, and has been in the bath long enough to fizz.
fn fizzing() -> Plate {
  var plate = Plate(96, 48)
  plate.mark([upright(:scraper, 12), upright(:scraper, 36)])
  soak_for(edit plate, 120)
  plate
}

fn clinging(plate: Plate) -> List<bubbles.Bubble> {
  plate.bubbles.squares.cells.items().filter(bubble => bubble.is_clinging())
}

test "bubbles form only on bare metal, and burst when the plate is lifted" {
  var plate = fizzing()
  expect clinging(plate).size > 4 and clinging(plate).all(bubble => bubble.at.x < 50)
  plate.lift()
  expect clinging(plate).is_empty()
}

test "every bare cell is bitten but those under a bubble" {
  var plate = fizzing()
  before = copy plate
  soak_once(edit plate)
  var shielded = 0
  for y in 0..48 {
    for x in 0..48 {
      is_covered =
        clinging(before).any(bubble => (center_of(x, y) - bubble.at).length() < bubble.radius)
      expect (plate.cells.at(x, y).metal == before.cells.at(x, y).metal) == is_covered
      if is_covered { shielded += 1 }
    }
  }

  expect shielded > 20
}

test "a feather brushes off the bubbles that it passes, and no others" {
  var plate = fizzing()
  out_of_reach = clinging(plate).filter(bubble => bubble.at.x <= 24)
  expect 0 < out_of_reach.size < clinging(plate).size
  plate.stir(upright(:feather, 60))
  expect clinging(plate) == out_of_reach
}

test "spent liquid drifts over the wax, but not through the side of the tray" {
  var plate = Plate(200, 16)
  plate.mark([upright(:scraper, 195)])
  soak_for(edit plate, 100)
  expect plate.cells.at(175, 8).spent_bath > 0 and depth(plate, 175) == 0
  expect plate.cells.at(0, 8).spent_bath == 0 and plate.cells.at(0, 8).spent_film == 0
}

test "spent liquid doesn't undercut the wax, though the liquid on top of the wax is fresh" {
  var plate = Plate(40, 16)
  plate.mark([upright(:needle, 10.5)])
  plate.cells.update((x, _, edit cell) => {
    if 9 <= x <= 11 {
      cell = Cell { metal: 40_000, spent_film: copper.capacity, spent_bath: copper.capacity }
    }
  })

  soak_once(edit plate)
  expect depth(plate, 8) == 0 and depth(plate, 12) == 0
}

test "the liquid on the wax is no fresher than the bath for long" {
  var plate = Plate(16, 10)
  plate.cells.update((_, _, edit cell) => { cell.spent_bath = 10_000 })
  soak_for(edit plate, 600)
  expect plate.cells.at(8, 5).spent_film > 4_500 and depth(plate, 8) == 0
}

test "a cloud of spent liquid moves the way that the feather went" {
  var plate = Plate(160, 160)
  plate.cells.update((x, y, edit cell) => {
    if (center_of(x, y) - vec2(80, 80)).length() < 8 { cell.spent_bath = 8_000 }
  })

  for _ in 0..3 { plate.stir(Tool.feather.stroke(vec2(60, 100), vec2(80, 80))) }
  soak_for(edit plate, 20)
  expect plate.cells.at(92, 68).spent_bath > 500 and plate.cells.at(68, 92).spent_bath < 50
}

// How many cells in a row have been eaten, going one way from column x and row y.
fn run_eaten(plate: Plate, x: Int, y: Int, way: (Int, Int)) -> Int {
  var run = 0
  while plate.cells.at(x + way.0 * (run + 1), y + way.1 * (run + 1)).depth() > 0 { run += 1 }

  run
}

const four_ways = [(-1, 0), (1, 0), (0, -1), (0, 1)]

test "a pit undercuts the four cells that it touches, and no others" {
  (x, y) = (each(0, 3, 6), each(0, 4, 8))
  var plate = Plate(7, 9)
  plate.covers.update((u, v, edit cover) => {
    if (u, v) == (x, y) { cover.resist.opening = whole }
  })

  plate.cells.update((u, v, edit cell) => {
    if (u, v) == (x, y) { cell.metal -= 8_580 }
  })

  soak_once(edit plate)

  // Each wall has as much area as a bare face, which loses 24 units, less a fifth for its grain.
  for v in 0..9 {
    for u in 0..7 {
      match (u - x).abs() + (v - y).abs() {
        0 => {}
        1 => expect 19 <= plate.cells.at(u, v).depth() <= 24
        else => expect plate.cells.at(u, v).depth() == 0
      }
    }
  }
}

test "a pricked hole widens as far up and down as it does to each side" {
  var plate = Plate(21, 21)
  plate.mark([Stroke { ..Tool.needle.stroke(vec2(10.5, 10.5), vec2(10.5, 10.5)), radius: 0.5 }])
  soak_for(edit plate, 1_000)
  expect four_ways.map(way => run_eaten(plate, 10, 10, way)) == [3, 3, 3, 3]
}

test "close level lines merge too, and distant ones don't" {
  var plate = Plate(16, 50)
  plate.mark([10.5, 14.5, 34.5].map(y => Tool.needle.stroke(vec2(-20, F32(y)), vec2(60, F32(y)))))
  soak_for(edit plate, 100)
  expect plate.cells.at(8, 12).depth() == 0

  soak_for(edit plate, 1_400)
  expect [11, 12, 13].all(
    y => plate.covers.at(8, y).resist.bare(plate.cells.at(8, y).metal) == whole
  )
  expect plate.cells.at(8, 24).depth() == 0
}

// With few choices, neighbors often differ in just the way that matters.
table Floor | metal: Copper {
  level     | 60_000
  dented    | 59_500
  grooved   | 56_000
  sunk      | 40_000
  gone      | 0
}

table Film   | spent: Spent {
  fresh      | 0
  half_spent | 8_192
  used_up    | 16_384
}

type Covering = scratched | sealed | undercut

test "on any rough plate, metal is only eaten where fresh liquid touches it" (
  places: [(Floor, Film, Covering); 12],
  earlier_steps: u8,
) {
  var plate = Plate(4, 3)
  soak_for(edit plate, earlier_steps % 10)
  plate.cells.update((x, y, edit cell) => {
    (floor, film, _) = places[y * 4 + x]
    cell = Cell { metal: floor.metal, spent_film: film.spent }
  })

  plate.covers.update((x, y, edit cover) => {
    (floor, _, covering) = places[y * 4 + x]
    cover = match covering {
      :scratched => Cover { resist: Resist { opening: whole } }
      :sealed => Cover { resist: Resist { bed: floor.metal } }
      :undercut => Cover {}
    }
  })

  before = copy plate
  soak_once(edit plate)
  for y in 0..3 {
    for x in 0..4 {
      has_fresh_near = [(0, 0), (-1, 0), (1, 0), (0, -1), (0, 1)].any(((dx, dy)) => {
        (cell, cover) = (before.cells.at(x + dx, y + dy), before.covers.at(x + dx, y + dy))
        (cover.resist.opening > 0 or cell.metal < cover.resist.bed)
          and cell.spent_film < copper.capacity
      })

      expect has_fresh_near or plate.cells.at(x, y).metal == before.cells.at(x, y).metal
    }
  }
}

test "the brush seals each cell at its own floor, so an uneven patch is safe under it" {
  var plate = Plate(12, 9)
  plate.mark([Tool.needle.stroke(vec2(1, 8), vec2(11, 1))])
  soak_for(edit plate, 400)
  plate.mark([upright(:brush, 6)])
  stopped = plate.cells.cells.items().map(cell => cell.metal)
  expect plate.covers.cells.items().map(cover => cover.resist.bed) == stopped

  soak_for(edit plate, 100)
  expect plate.cells.cells.items().map(cell => cell.metal) == stopped
}

test "bubbles float off by themselves, and new ones take their places" {
  var plate = fizzing()
  first = clinging(plate).map(bubble => bubble.at)
  soak_for(edit plate, 420)
  expect clinging(plate).size > 4 and clinging(plate).all(bubble => not first.has(bubble.at))
}

test "no bubble forms on metal that's being eaten under the wax" {
  var plate = Plate(48, 48)
  plate.cells.update((x, y, edit cell) => {
    if (x + y) % 2 == 0 { cell.metal -= 4_000 }
  })

  for _ in 0..200 {
    soak_once(edit plate)
    expect clinging(plate).is_empty()
  }

  expect depth(plate, 1) > 0
}

test "a current rinses the spent liquid off bare metal faster than a still bath" {
  var still = Plate(160, 160)
  still.covers.update((_, _, edit cover) => { cover.resist.opening = whole })
  still.cells.update((_, _, edit cell) => { cell.spent_film = copper.capacity })
  var stirred = copy still
  for _ in 0..3 {
    stirred.stir(Tool.feather.stroke(vec2(50, 80), vec2(80, 80)))
  }

  soak_once(edit still)
  soak_once(edit stirred)
  expect stirred.cells.at(80, 80).spent_bath > still.cells.at(80, 80).spent_bath * 3 / 2
}

test "a bare bump is eaten faster than its floor, but not if the floor is under wax" {
  is_floor_waxed = each(false, true)
  var plate = Plate(5, 5)
  plate.cells.update((x, y, edit cell) => {
    if (x, y) != (2, 2) { cell.metal -= 200 }
  })

  plate.lay_ground(:wax, seed: 0)
  plate.covers.update((x, y, edit cover) => {
    if (x, y) == (2, 2) or not is_floor_waxed { cover.resist.opening = whole }
  })

  // A level face loses 24 units, less a fifth for its grain.
  soak_once(edit plate)
  faces = if is_floor_waxed { 1 } else { 3 }
  expect 19 * faces <= plate.cells.at(2, 2).depth() <= 24 * faces
}

// A waxed plate, in a bath that's equally spent all over.
fn in_even_bath(width: Extent, height: Extent, spent: Spent) -> Plate {
  var plate = Plate(width, height)
  plate.cells.update((_, _, edit cell) => { cell = Cell { spent_film: spent, spent_bath: spent } })
  plate
}

// Trading rows and columns by turns leaves ripples of a few hundredths, and each trade is rounded.
fn is_still_even(plate: Plate, spent: Int) -> Bool {
  plate.cells.cells.items().all(cell => (cell.spent_bath - spent).abs() <= spent / 10 + 64)
}

test "stirring doesn't separate a half-spent bath into fresh and spent liquid" {
  var plate = in_even_bath(192, 144, 8_000)
  for k in 0..150 {
    from = vec2(F32(k % 8) * 20 + 10, 72)
    plate.stir(Tool.feather.stroke(from, from + vec2(20, 0)))
    plate.soak()
  }

  expect is_still_even(plate, 8_000)
}

// Where the feather is, and which way it's waved there.
type Stirs = List<(u8, u8, u8)> where it.size <= 4

test "however an even bath is stirred, and however spent it is, it stays even" (
  sixteenths: u8,
  stirs: Stirs,
) {
  spent = copper.capacity - i32(sixteenths % 16) * 1_024
  var plate = in_even_bath(96, 72, spent)
  for (x, y, angle) in stirs {
    at = vec2(F32((Int(x) + 48) % 96), F32((Int(y) + 36) % 72))
    for _ in 0..10 {
      plate.stir(Tool.feather.stroke(at - shading.direction(F32(angle)) * 30, at))
      plate.soak()
    }

    expect is_still_even(plate, spent)
  }
}
