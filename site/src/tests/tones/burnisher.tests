// What the burnisher does to a print. The plates are small, so a pass here goes along row 48 from
// column 20 to column 100, or back. page/burnisher.tests makes full passes on a full plate.
import graphics { Grid }
import shading { Vec2, vec2 }
import ../../copper
import ../../ink { Amount }
import ../../scales
import ../../strokes { Stroke, Tool, center_of }
import ../../workshop { Workshop, rolling_steps }
import ../helpers/small_plate { dip, dusted, roll_on_ink, tone, trial_print, wipe_clean }

const width = 120
const height = 96

fn gray_plate(seconds: Int = 10) -> Workshop {
  var shop = dusted(width, height, :fine_rosin)
  dip(edit shop, seconds)
  wipe_clean(edit shop)
  shop
}

// The line is in column 60 of the plate, which is column 59 of its print.
fn plate_with_line(seconds: Int) -> Workshop {
  var shop = Workshop(width, height)
  shop.work([Tool.needle.stroke(vec2(60.5, -9), vec2(60.5, 999))])
  dip(edit shop, seconds)
  wipe_clean(edit shop)
  shop
}

fn make_passes(edit shop: Workshop, count: Int, moves_in_each: Int = 1, row: Int = 48) {
  for pass in 0..count {
    (from, way): (F32, F32) = if pass % 2 == 0 { (20, 80) } else { (100, -80) }
    move = vec2(way / F32(moves_in_each), 0)
    for k in 0..moves_in_each {
      at = vec2(from, F32(row)) + move * F32(k)
      shop.work([Tool.burnisher.stroke(at, at + move)])
    }
  }
}

// Prints the ink as it is, and goes back to Wipe.
fn pull(edit shop: Workshop) -> Grid<Amount> {
  shop.enter(:printing)
  shop.enter(:inking)
  shop.prints[0].ink
}

fn middle(print: Grid<Amount>) -> F64 { tone(print, 36, 44, width: 48, height: 8) }

fn crossing(print: Grid<Amount>) -> F64 { tone(print, 58, 44, width: 3, height: 8) }

fn rows(print: Grid<Amount>, top: Int, bottom: Int) -> List<Amount> {
  print.cells.items()[top * width..bottom * width]
}

test "each pass makes a gray paler, and nothing changes far off or in an earlier print" {
  set_time_limit(4m)
  var shop = gray_plate()
  first = pull(edit shop)
  var tones: List<F64> = [middle(first)]
  for count in [1, 2, 17] {
    make_passes(edit shop, count)
    print = pull(edit shop)
    tones.push(middle(print))
    expect rows(print, 0, 24) == rows(first, 0, 24) and rows(print, 72, 96) == rows(first, 72, 96)
    expect (
      tone(print, 36, 24, width: 48, height: 12) - tone(first, 36, 24, width: 48, height: 12)
    ).abs() < 1.0
  }

  expect 60.0 < tones[0] < 76.0 and 30.0 <= tones[1] <= tones[0] - 8.0
  expect tones[2] <= tones[1] - 8.0 and tones[3] <= 10.0
  expect shop.prints[3].ink.cells.items() == first.cells.items()
}

test "the tone that's seen at once is the one that new ink gives, by the roller or after a ground" {
  set_time_limit(4m)
  var shop = gray_plate()
  make_passes(edit shop, each(1, 3, 20))
  at_once = middle(pull(edit shop))
  shop.work([Tool.roller.stroke(vec2(-9, 48), vec2(130, 48))])
  expect middle(pull(edit shop)) > 95.0
  rolled_again = trial_print(shop)

  shop.enter(:drawing)
  shop.lay_ground(:coarse_rosin, 2)
  expect trial_print(shop).cells.items() == rolled_again.cells.items()
  expect (middle(rolled_again) - at_once).abs() <= 2.0
}

test "a burnished place can be grounded and bitten again" {
  set_time_limit(4m)
  var shop = gray_plate()
  make_passes(edit shop, 20)
  shop.enter(:drawing)
  expect middle(trial_print(shop)) <= 10.0

  var dusted_again = copy shop
  dusted_again.lay_ground(:fine_rosin, 2)
  dip(edit dusted_again, 10)
  expect middle(trial_print(dusted_again)) >= 55.0

  shop.work([Tool.needle.stroke(vec2(20, 48.5), vec2(100, 48.5))])
  dip(edit shop, 20)
  expect tone(trial_print(shop), 36, 48, width: 48, height: 1) >= 95.0
}

test "twenty passes rub out a line of 6 s where they cross it, and it doesn't come back" {
  set_time_limit(4m)
  var shop = plate_with_line(6)
  before = pull(edit shop)
  make_passes(edit shop, 20)
  at_once = pull(edit shop)
  shop.enter(:drawing)
  expect crossing(before) > 40.0
  for print in [at_once, trial_print(shop)] {
    expect crossing(print) <= 10.0 and middle(print) <= 1.0
    expect rows(print, 0, 24) == rows(before, 0, 24) and rows(print, 72, 96) == rows(before, 72, 96)
  }
}

test "deeper work takes more passes, and wider ones" {
  set_time_limit(4m)
  var deep = plate_with_line(40), black = gray_plate(seconds: 40), gray = gray_plate()
  make_passes(edit deep, 3)
  make_passes(edit black, 3)
  make_passes(edit gray, 3)
  expect crossing(pull(edit deep)) >= 50.0
  expect middle(pull(edit black)) >= middle(pull(edit gray)) + 20.0

  make_passes(edit deep, 17)
  for _ in 0..12 {
    for row in 24..=72 by 12 { make_passes(edit black, 1, row: row) }
  }

  expect crossing(pull(edit deep)) <= 10.0 and middle(pull(edit black)) <= 10.0
}

// The tone of each row, along the middle of a pass.
fn row_tones(print: Grid<Amount>) -> List<F64> {
  List.filled_by(height, y => tone(print, 36, y, width: 48, height: 1))
}

// Makes some passes, and gives the rows' tones after new ink.
fn rub_and_ink_again(edit shop: Workshop, passes: Int) -> List<F64> {
  first = row_tones(pull(edit shop))
  make_passes(edit shop, passes)
  at_once = row_tones(pull(edit shop))
  shop.enter(:drawing)
  wipe_clean(edit shop)
  again = row_tones(pull(edit shop))
  for y in 0..height {
    expect first[y] > 3.0 or again[y] <= 15.0
    expect (again[y] - at_once[y]).abs() <= 15.0
  }

  again
}

test "a deep line that's rubbed along doesn't come back as two" {
  set_time_limit(4m)
  var shop = Workshop(width, height)
  shop.work([Tool.needle.stroke(vec2(28, 48), vec2(92, 48))])
  dip(edit shop, 40)
  wipe_clean(edit shop)
  _ = rub_and_ink_again(edit shop, 20)
}

test "rubbing the edge of an aquatint makes it paler, and leaves no line in the white beside it" {
  set_time_limit(4m)
  var shop = dusted(width, height, :fine_rosin)
  shop.work([Stroke { ..Tool.brush.stroke(vec2(-9, -2), vec2(999, -2)), radius: 50 }])
  dip(edit shop, 20)
  wipe_clean(edit shop)
  before = row_tones(pull(edit shop))
  after = rub_and_ink_again(edit shop, 10)
  expect after[..44].all(it => it <= 15.0) and after[48..57].sum() < before[48..57].sum() - 90.0
}

// The rag rides on the ridge, so the ink that's just outside the track depends on metal that's in
// it.
test "when a ridge is rubbed down, the hollow beside it prints at once as it will after new ink" {
  set_time_limit(4m)
  var shop = Workshop(width, height)
  for y in [39, 73] {
    shop.work([Tool.scraper.stroke(vec2(-9, F32(y)), vec2(999, F32(y)))])
  }

  dip(edit shop, 20)
  wipe_clean(edit shop)
  _ = rub_and_ink_again(edit shop, 10)
}

test "a slow burnisher does as much as a quick one" {
  set_time_limit(4m)
  gray = gray_plate()
  tones = [1, 7, 20, 320, 1_600].map(moves => {
    var shop = copy gray
    make_passes(edit shop, 3, moves_in_each: moves)
    middle(pull(edit shop))
  })

  expect tones.all(it => (it - tones[0]).abs() <= 0.5)
}

test "a burnisher that's held still changes nothing, wherever it stopped" {
  var shop = Workshop(30, 30)
  shop.lay_ground(:fine_rosin, 1)
  dip(edit shop, 1)
  roll_on_ink(edit shop)
  stop = vec2(10 + F32(each(0..9)), 15)
  shop.work([Tool.burnisher.stroke(vec2(10, 15), stop)])
  before = copy shop
  for _ in 0..150 {
    shop.work([Tool.burnisher.stroke(stop, stop)])
    shop.step()
  }

  expect shop.plate.cells.cells.items() == before.plate.cells.cells.items()
  expect shop.inks.cells.items() == before.inks.cells.items()
}

test "a level plate prints exactly the same after twenty passes" {
  set_time_limit(4m)
  var shop = Workshop(width, height)
  wipe_clean(edit shop)
  before = pull(edit shop)
  make_passes(edit shop, 20)
  expect pull(edit shop).cells.items() == before.cells.items()
  expect shop.plate.cells.cells.items().all(cell => cell == copper.Cell {})
}

test "on an unwiped plate, it rubs a track of 24 cells clean" {
  var shop = Workshop(width, height)
  roll_on_ink(edit shop)
  make_passes(edit shop, 1)
  expect List.filled_by(height, y => shop.inks.at(60, y).amount)
    == List.filled_by(height, y => if 36 <= y < 60 { Amount(70) } else { Amount(5_000) })
}

test "strokes that arrive together are made in their order" {
  var shop = Workshop(40, 30)
  wipe_clean(edit shop)
  (first, last, amount) = each((Tool.roller, Tool.burnisher, 70), (:burnisher, :roller, 5_000))
  shop.work([first, last].map(tool => tool.stroke(vec2(0, 15), vec2(40, 15))))
  expect shop.inks.at(20, 15).amount == amount
}

// Places on a plate of 40 by 30 cells or beside it, in fifths of a cell.
type Path = List<(u8, u8)> where it.size <= 5

fn place(at: (u8, u8)) -> Vec2 { vec2(F32(at.0) / 5 - 5, F32(at.1) / 5 - 10) }

test "wherever it goes, it keeps to its track, adds no ink, and leaves the scales as they were" (
  path: Path,
) {
  set_time_limit(4m)
  var shop = dusted(40, 30, :coarse_rosin)
  dip(edit shop, 1)
  shop.enter(:inking)
  for _ in 0..rolling_steps by 2 { shop.step() }
  before = copy shop
  made = List.filled_by(
    max(path.size - 1, 0),
    k => Tool.burnisher.stroke(place(path[k]), place(path[k + 1])),
  )

  shop.work(made)
  holds = ink.clean(shop.plate.cells)
  for y in 0..30 {
    for x in 0..40 {
      (now, was) = (shop.inks.at(x, y), before.inks.at(x, y))
      expect now.amount <= was.amount and now.held == holds.at(x, y).held
      if made.all(stroke => stroke.distance_to(center_of(x, y)) >= 12) {
        expect shop.plate.cells.at(x, y) == before.plate.cells.at(x, y)
        expect was.amount - now.amount <= max(was.held - max(now.held, 270), 0)
      }
    }
  }

  weights = [before, shop].map(it => scales.weigh_rows(it.plate.cells).read())
  expect weights[0].sum(row => row.in_plate) == weights[1].sum(row => row.in_plate)
  expect weights[0].sum(row => row.in_bath) == weights[1].sum(row => row.in_bath)
}

test "it does nothing at any other stage" {
  var shop = dusted(40, 30, :coarse_rosin)
  dip(edit shop, 1)
  stages: List<workshop.Stage> = each([], [:biting], [:inking, :printing])
  for stage in stages { shop.enter(stage) }
  before = copy shop.plate.cells
  shop.work([Tool.burnisher.stroke(vec2(0, 15), vec2(40, 15))])
  expect shop.plate.cells.cells.items() == before.cells.items() and shop.hand is none
}
