import ./ink { Amount }
import ./tests/helpers/small_plate {
  Action, Actions, act, dip, inking_a_line, roll_on_ink, step_for, upright, wipe_clean,
}
import ./cover

fn depth(shop: Workshop, x: Int) -> Int { shop.plate.cells.at(x, 5).depth() }

// A plate with one line in column 10, which has had a dip of five seconds.
fn bitten() -> Workshop {
  var shop = Workshop(60, 12)
  shop.work([upright(:needle, 10.5)])
  dip(edit shop, 5)
  shop
}

fn pull_print(edit shop: Workshop) {
  roll_on_ink(edit shop)
  shop.work([upright(:rag, 30); 20])
  shop.enter(:printing)
}

test "the timer ends a dip, and nothing is bitten out of the bath" {
  var shop = bitten()
  expect shop.stage == :drawing and shop.dips == [150]
  lifted = depth(shop, 10)
  step_for(edit shop, 50)
  expect lifted > 0 and depth(shop, 10) == lifted
}

test "a tool does nothing at another tool's stage" {
  var shop = Workshop(60, 12)
  shop.work([upright(:feather, 10), upright(:rag, 10)])
  shop.enter(:biting)
  shop.work([upright(:scraper, 10)])
  step_for(edit shop, 20)
  expect depth(shop, 10) == 0 and shop.hand is none
}

test "the roller inks the whole of a plate" {
  var shop = Workshop(720, 540)
  roll_on_ink(edit shop)
  expect not shop.is_rolling() and shop.inks.cells.items().all(it => it.amount == ink.coat)
}

test "a bitten line prints on the other side, and one that was only scratched doesn't print" {
  var shop = bitten()
  shop.work([upright(:needle, 20.5)])
  pull_print(edit shop)
  expect shop.prints[0].ink.at(49, 5) > 1_500
  expect shop.prints[0].ink.at(10, 5) == ink.plate_tone
    and shop.prints[0].ink.at(39, 5) == ink.plate_tone
}

test "a plate can't be printed before it's inked" {
  var shop = bitten()
  shop.enter(:printing)
  expect shop.stage == :drawing and shop.prints.is_empty()
}

test "a plate can be waxed again for a second state, and the first print doesn't change" {
  var shop = bitten()
  pull_print(edit shop)
  shop.enter(:drawing)
  shop.work([upright(:needle, 40.5)])
  shop.enter(:biting)
  step_for(edit shop, 150)
  pull_print(edit shop)
  (second, first) = (shop.prints[0].ink, shop.prints[1].ink)
  expect second.at(49, 5) == first.at(49, 5)
  expect second.at(19, 5) > 1_500 and first.at(19, 5) == ink.plate_tone
}

test "a new plate is blank, and only the newest prints are kept" {
  var shop = bitten()
  for _ in 0..8 { pull_print(edit shop) }
  shop.take_new_plate()
  expect depth(shop, 10) == 0 and shop.dips.is_empty() and shop.prints.size == 6
}

fn clinging(shop: Workshop) -> Int {
  shop.plate.bubbles.squares.cells.items().count(bubble => bubble.is_clinging())
}

test "a feather clears the bubbles, and so does lifting the plate out" {
  var shop = Workshop(60, 36)
  shop.work([upright(:scraper, 30)])
  shop.enter(:biting)
  step_for(edit shop, 120)
  expect clinging(shop) > 0
  if each(true, false) { shop.work([upright(:feather, 30)]) } else { shop.enter(:drawing) }
  expect clinging(shop) == 0
}

fn amounts(shop: Workshop) -> List<Amount> { shop.inks.cells.items().map(ink => ink.amount) }

fn turned_over(rows: [Amount], width: Int) -> List<Amount> {
  var turned = List<Amount>()
  for row in rows.chunks(width) { turned.extend(row.reversed()) }

  turned
}

test "whatever is done, each print is the whole of the ink turned over" (actions: Actions) {
  var shop = Workshop(7, 5), model = List<List<Amount>>()
  last: List<Action> = [:enter(:inking), :enter(:printing)]
  for action in inking_a_line + actions + last {
    if action == :enter(:printing) and shop.stage == :inking {
      model.insert(0, turned_over(amounts(shop), 7))
      model.truncate(6)
    }

    act(edit shop, action)
    expect shop.prints.map(print => print.ink.cells.items().map(it => it)) == model
  }
}

test "no rubbing adds ink, or takes what a groove holds" (rubs: List<(u8, u8)>) {
  var shop = Workshop(7, 5)
  for action in inking_a_line { act(edit shop, action) }

  held = shop.inks.cells.items().map(ink => ink.held)
  expect held.any(it => it > 500)
  for (x, y) in rubs {
    before = amounts(shop)
    act(edit shop, :use(:rag, x, y))
    for k, amount in amounts(shop) { expect held[k] <= amount <= before[k] }
  }
}

test "a half-wiped plate prints its veil, and can be wiped further and printed again" {
  var shop = bitten()
  roll_on_ink(edit shop)
  for _ in 0..2 {
    shop.work([Tool.rag.stroke(vec2(0, 0), vec2(20, 30))])
    left = amounts(shop)
    expect left.all(amount => amount > 500) and left[..60] != left[..60].reversed()

    shop.enter(:printing)
    step_for(edit shop, 50)
    expect shop.prints[0].ink.cells.items() == turned_over(left, 60)

    shop.enter(:inking)
    step_for(edit shop, 50)
    expect amounts(shop) == left
  }

  expect shop.prints[0].ink.at(40, 5) < shop.prints[1].ink.at(40, 5)
}

test "the roller fills every groove to the same level" {
  var shop = Workshop(7, 5)
  shop.work([Tool.needle.stroke(vec2(1, 4), vec2(6, 1))])
  for action in inking_a_line[1..] { act(edit shop, action) }
  expect amounts(shop) == shop.plate.cells.cells.items().map(cell => cell.depth() + ink.coat)
}

test "a dip by eye bites as fast as a timed one, and a timer that's already past ends it" {
  var shop = Workshop(60, 12)
  shop.work([upright(:needle, 10.5)])
  shop.timer = none
  shop.enter(:biting)
  step_for(edit shop, 149)
  shop.timer = 90
  shop.step()
  expect shop.stage == :drawing and shop.dips == [150]
  expect shop.plate.cells.cells.items() == bitten().plate.cells.cells.items()
}

// A plate with a patch of about 50 by 50 cells bared at its left, and one line in column 100.
fn patched(marks: [Stroke]) -> Workshop {
  var shop = Workshop(110, 80)
  shop.work(marks + [Tool.needle.stroke(vec2(100.5, 10), vec2(100.5, 70))])
  shop
}

fn scraped() -> List<Stroke> {
  [28, 40, 52].map(x => Tool.scraper.stroke(vec2(F32(x), 25), vec2(F32(x), 55)))
}

// The share of the light that the ink lets through, in these columns of the middle 20 rows. The
// paper's shader takes about this much for each unit.
fn paleness(shop: Workshop, left: Int, width: Int) -> F64 {
  left_ink = List.filled_by(width * 20, k => shop.inks.at(left + k % width, 30 + k / width).amount)
  left_ink.sum(amount => (F64(amount) * -0.00093).exp()) / F64(left_ink.size)
}

test "a scraped patch wipes pale after the longest timed dip" {
  set_time_limit(3m)
  var shop = patched(scraped())
  dip(edit shop, 40)
  wipe_clean(edit shop)
  expect paleness(shop, 30, 20) > 0.6 and paleness(shop, 100, 1) < 0.01
}

// Lines that are four cells apart, which take a long dip to merge.
fn hatched() -> List<Stroke> {
  List.filled_by(13, k => F32(k) * 4 + 16.5).map(x => Tool.needle.stroke(vec2(x, 12), vec2(x, 68)))
}

test "however the bath makes a broad hollow, it wipes pale while a line beside it stays dark" {
  set_time_limit(3m)
  (marks, dip_count, seconds) = each(
    (scraped(), 1, 3),
    (scraped(), 1, 6),
    (scraped(), 1, 10),
    (scraped(), 1, 20),
    (scraped(), 4, 6),
    (scraped(), 2, 40),
    (hatched(), 2, 40),
  )

  var shop = patched(marks)
  for _ in 0..dip_count { dip(edit shop, seconds) }

  wipe_clean(edit shop)
  expect paleness(shop, 30, 20) > 0.6 and paleness(shop, 100, 1) < 0.3
}

test "a line that's bitten right through the plate prints as bare paper between two dark edges" {
  set_time_limit(3m)
  var shop = Workshop(200, 12)
  shop.work([upright(:needle, 30.5)])
  dip(edit shop, 200)
  pull_print(edit shop)
  expect shop.plate.cells.at(30, 5).metal == 0 and shop.prints[0].ink.at(169, 5) == 0
  expect shop.prints[0].ink.at(162, 5) > 5_000 and shop.prints[0].ink.at(176, 5) > 5_000
}

test "a ground takes off all that was on the plate, and leaves the metal, the bath and the dips" {
  (first, second) = (Ground.all[each(0..3)], Ground.all[each(0..3)])
  var worked = bitten(), plain = bitten()
  worked.lay_ground(first, 1)
  worked.work([upright(:scraper, 20), upright(:brush, 45)])
  worked.lay_ground(second, 2)
  plain.lay_ground(second, 2)
  expect worked.plate.covers.cells.items() == plain.plate.covers.cells.items()
  expect worked.plate.cells.cells.items() == bitten().plate.cells.cells.items()
  expect worked.plate.laid.ground == second and worked.dips == [150] and worked.timer == 150
}

test "grains lie in an old groove too, and the bath deepens it only between them" {
  var shop = bitten()
  before = copy shop.plate.cells
  shop.lay_ground(each(:fine_rosin, :coarse_rosin), 5)
  shop.enter(:biting)
  shop.step()
  is_safe = List.filled_by(12, y => shop.plate.cells.at(10, y).metal == before.at(10, y).metal)
  expect is_safe == List.filled_by(12, y => shop.plate.covers.at(10, y).resist.opening == 0)
  expect is_safe.has(true) and is_safe.has(false)
}

test "a ground can only be laid at Draw, and a new plate or going back to it brings wax" {
  var shop = Workshop(60, 12)
  shop.lay_ground(:fine_rosin, 1)
  grains = copy shop.plate.covers
  stages: List<Stage> = each([], [:biting], [:inking], [:inking, :printing])
  for stage in stages {
    shop.enter(stage)
    shop.lay_ground(:coarse_rosin, 2)
    expect shop.plate.laid.ground == :fine_rosin
    expect shop.plate.covers.cells.items() == grains.cells.items()
  }

  if shop.stage.is_covered { shop.take_new_plate() } else { shop.enter(each(:drawing, :biting)) }
  expect shop.plate.laid.ground == :wax
    and shop.plate.covers.cells.items().all(it => it == cover.Cover {})
}

test "rosin that's laid and taken off again makes no difference to a print" {
  var shop = bitten()
  pull_print(edit shop)
  shop.enter(:drawing)
  for rosin in [Ground.coarse_rosin, :fine_rosin] { shop.lay_ground(rosin, 1) }
  pull_print(edit shop)
  expect shop.prints[0].ink.cells.items() == shop.prints[1].ink.cells.items()
}
