import ./strokes { Tool }

const depth = 8_000

// A plate with a fine groove in column 10, and a hollow as deep from column 30 to column 69.
fn inked() -> Grid<Ink> {
  var cells = Grid.filled(80, 20, Cell {})
  cells.update((x, _, edit cell) => {
    if x == 10 or 30 <= x < 70 { cell.metal -= depth }
  })

  var inks = clean(cells)
  strokes.apply(edit inks, [pass(:roller)], (x, y, stroke, edit ink) => {
    ink.mark(x, y, stroke, cells.at(x, y).depth())
  })

  inks
}

fn pass(tool: Tool) -> Stroke { tool.stroke(vec2(0, 10), vec2(80, 10)) }

fn wipe(edit inks: Grid<Ink>, rubs: [Stroke]) {
  strokes.apply(edit inks, rubs, (x, y, stroke, edit ink) => ink.mark(x, y, stroke, 0))
}

test "the roller fills the grooves and coats the rest" {
  expect inked().at(10, 10).amount == depth + coat and inked().at(20, 10).amount == coat
}

test "wiping leaves a fine groove full, and a broad hollow pale but for its edges" {
  var inks = inked()
  wipe(edit inks, [pass(:rag); 20])
  expect inks.at(20, 10).amount == plate_tone
  expect inks.at(10, 10).amount > depth * 9 / 10
  expect inks.at(50, 10).amount == plate_tone
  expect inks.at(30, 10).amount > depth * 9 / 10 and inks.at(69, 10).amount > depth * 9 / 10
}

test "one pass of the rag leaves a veil of ink" {
  var inks = inked()
  wipe(edit inks, [pass(:rag)])
  expect coat / 10 < inks.at(20, 10).amount < coat / 2
}

test "a rag that's held still takes nothing" {
  var inks = inked()
  wipe(edit inks, [Tool.rag.stroke(vec2(20, 10), vec2(20, 10))])
  expect inks.at(20, 10).amount == coat
}

const eight_ways = [(1, 0), (-1, 0), (0, 1), (0, -1), (1, 1), (-1, -1), (1, -1), (-1, 1)]

// Inks a plate of 41 by 41 cells, and wipes off all that the rag can reach. `depth_at` is given
// each cell's place from the middle.
fn wiped_clean(depth_at: fn(Int, Int) -> Int) -> Grid<Ink> {
  depths = List.filled_by(41 * 41, k => i32(depth_at(k % 41 - 20, k / 41 - 20)))
  var cells = Grid.filled(41, 41, Cell {})
  cells.update((x, y, edit cell) => { cell.metal -= depths[y * 41 + x] })

  var inks = clean(cells)
  strokes.apply(edit inks, [pass(:roller)] + [pass(:rag); 30], (x, y, stroke, edit ink) => {
    ink.mark(x, y, stroke, cells.at(x, y).depth())
  })

  inks
}

// The ink that's left on top of the plate's tone, at a place that's measured from the middle.
fn left_at(inks: Grid<Ink>, x: Int, y: Int) -> Int { inks.at(20 + x, 20 + y).amount - plate_tone }

test "a fine groove stays nearly full, whichever way it runs and however deep it is" {
  (across, down) = eight_ways[each(0, 2, 4, 6)]
  deep = each(500, 3_000, 20_000, 59_999)
  inks = wiped_clean((x, y) => if x * across + y * down == 0 { deep } else { 0 })
  expect left_at(inks, 0, 0) == deep - 130 and left_at(inks, across, down) == 0
}

test "a hollow has a dark edge on every side, which is wider if it's deeper" {
  (across, down) = eight_ways[each(0..4)]
  (deep, edge) = each(
    (500, [370, 0, 0, 0, 0, 0, 0, 0]),
    (3_000, [2_870, 2_480, 1_830, 0, 0, 0, 0, 0]),
    (20_000, [19_870, 19_480, 18_830, 16_750, 11_680, 1_280, 0, 0]),
  )

  inks = wiped_clean((x, y) => if x * across + y * down > 0 { deep } else { 0 })
  expect [1, 2, 3, 5, 8, 12, 13, 20].map(far => left_at(inks, far * across, far * down)) == edge
}

test "an island in a hollow holds ink in all eight directions" {
  inks = wiped_clean((x, y) => if (x, y) == (0, 0) { 0 } else { 3_000 })
  expect eight_ways.map(((x, y)) => left_at(inks, x * 3, y * 3))
    == [1_830, 1_830, 1_830, 1_830, 660, 660, 660, 660]
}

test "a groove in the floor of a hollow holds ink up to its own rim" {
  inks = wiped_clean((_, y) => if y == 0 { 9_000 } else { 5_000 })
  expect left_at(inks, 0, 0) == 4_000 - 130 and left_at(inks, 0, 1) == 0
}

// The ink that one stroke leaves on a level plate, which had `amount` all over.
fn after(stroke: Stroke, amount: Amount) -> Grid<Ink> {
  var inks = Grid.filled(200, 200, Ink { amount })
  wipe(edit inks, [stroke])
  inks
}

test "the roller inks only its own track, which has square ends" {
  inks = after(Tool.roller.stroke(vec2(80, 100), vec2(120, 100)), 0)
  expect [(71, 100), (128, 100), (100, 26), (100, 173)].all(
    ((x, y)) => inks.at(x, y).amount == coat
  )
  expect [(68, 100), (131, 100), (100, 23), (100, 176)].all(((x, y)) => inks.at(x, y).amount == 0)
}

test "the rag takes most under its middle, and nothing past its edge" {
  inks = after(Tool.rag.stroke(vec2(0, 100), vec2(200, 100)), coat)
  expect inks.at(100, 100).amount < coat / 4 and inks.at(100, 170).amount > coat * 3 / 4
  expect inks.at(100, 170).amount < coat and inks.at(100, 180).amount == coat
}

// With few choices, holes and the thinnest of floors come up often.
type Depth = unbitten | grooved | nearly_through | through

table units(deep: Depth) -> Copper {
  :unbitten       => 0
  :grooved        => 8_000
  :nearly_through => 59_999
  :through        => 60_000
}

test "however a plate is rolled and wiped, it has ink just where it has metal" (
  depths: [Depth; 12],
  passes: List<Bool>,
) {
  var cells = Grid.filled(4, 3, Cell {})
  cells.update((x, y, edit cell) => { cell.metal -= units(depths[y * 4 + x]) })

  var inks = clean(cells)
  made = [pass(:roller)] + passes.map(is_rag => pass(if is_rag { :rag } else { :roller }))
  strokes.apply(edit inks, made, (x, y, stroke, edit ink) => {
    ink.mark(x, y, stroke, cells.at(x, y).depth())
  })

  expect inks.cells.items().map(ink => ink.amount > 0) == depths.map(deep => deep != :through)
}

test "putting the roller down doesn't ink a round blot behind its track" {
  start = vec2(100, 100)
  var inks = Grid.filled(200, 200, Ink {})
  wipe(edit inks, [Tool.roller.stroke(start, start), Tool.roller.stroke(start, vec2(140, 100))])
  expect inks.at(120, 100).amount == coat and inks.at(50, 100).amount == 0
}

// The drum is 150 cells wide and inks 10 past each end. The extra cell is for rounding.
test "no stroke of the roller inks more than its drum passes over, however short it is" {
  length: F32 = each(0, 1e-30, 0.001, 0.3, 5, 40)
  (across, down) = eight_ways[each(0..8)]
  start = vec2(100, 100)
  end = start + vec2(F32(across), F32(down)).normalize_or_zero() * length
  inked = after(Tool.roller.stroke(start, end), 0).cells.items().count(ink => ink.amount > 0)
  expect F32(inked) <= 151 * (length + 21)
  if length > 0.1 { expect F32(inked) >= 145 * (length + 19) }
}

// Draws the rag 200 cells in a straight line, in moves of one size.
fn draw_rag(edit inks: Grid<Ink>, from: Vec2, heading: Vec2, move: F32) {
  moves = (200 / move).round().to_int_clamped(1, 4_000)
  wipe(
    edit inks,
    List.filled_by(
      moves,
      k => Tool.rag.stroke(from + heading * (F32(k) * move), from + heading * (F32(k + 1) * move)),
    ),
  )
}

fn spread(amounts: [Amount]) -> Int { amounts.sorted()[amounts.size - 1] - amounts.sorted()[0] }

test "a slow rag wipes as much as a quick one" {
  set_time_limit(2m)
  moves: List<F32> = [0.05, 0.1, 0.25, 1, 4]
  passes = moves.map(move => {
    var inks = Grid.filled(101, 66, Ink { amount: coat, held: plate_tone })
    draw_rag(edit inks, vec2(0, 0.5), vec2(1, 0), move)
    inks
  })

  expect passes.all(inks => inks.at(100, 0).amount < 1_400)
  for row in [0, 30, 50, 65] {
    expect spread(passes.map(inks => inks.at(100, row).amount)) <= 500
  }
}

// Hundredths of a cell.
type Move = Int where 5 <= it <= 400

// Cells from the middle of the rag's track.
type Aside = Int where -85 <= it <= 85

// What's left in a cell after the middle of a pass has gone by, `aside` cells away.
fn left_by_pass(ink: Ink, heading: Vec2, aside: F32, move: F32) -> Amount {
  var inks = Grid.filled(1, 1, ink)
  draw_rag(
    edit inks,
    center_of(0, 0) + vec2(-heading.y, heading.x) * aside - heading * 100,
    heading,
    move,
  )
  inks.at(0, 0).amount
}

test "however finely a pass is cut into moves, it leaves the same ink in any cell" (
  hundredths: Move,
  angle: u8,
  aside: Aside,
  held: Amount,
) {
  ink = Ink { amount: each(coat, 25_000, copper.thickness + coat), held: held / 8 }
  moves: List<F32> = [0.05, F32(hundredths) / 100, 4]
  left = moves.map(move => left_by_pass(ink, shading.direction(F32(angle)), F32(aside), move))
  expect spread(left) <= 500
}
