// The gray that the roulette gives. A pass here goes along row 20, and runs off both ends.
import shading { Vec2, direction, vec2 }
import ../../strokes { Tool, center_of }
import ../../workshop { Workshop }
import ../helpers/small_plate { dip, tone, trial_print }

fn tone_after(passes: Int, moves_to_a_cell: F32) -> F64 {
  var shop = Workshop(200, 40)
  moves = (240 * moves_to_a_cell).round().to_int_clamped(1, 9_999)
  places = List.filled_by(moves + 1, k => vec2(F32(k) / moves_to_a_cell - 20, 20))
  for _ in 0..passes {
    shop.work(List.filled_by(moves, k => Tool.roulette.stroke(places[k], places[k + 1])))
  }

  dip(edit shop, 10)
  tone(trial_print(shop), 0, 16, width: 200, height: 8)
}

test "a slow roulette prints the same gray as a quick one" {
  set_time_limit(4m)
  moves_to_a_cell: List<F32> = [0.25, 1, 4, 10]
  tones = moves_to_a_cell.map(it => tone_after(1, it))
  expect (tones[0] - 52.0).abs() <= 5.0
  expect tones.all(a => tones.all(b => a - b <= 10.0))
}

test "a second pass makes it darker, even by the very same moves" {
  set_time_limit(4m)
  expect tone_after(2, 0.25) >= tone_after(1, 0.25) + 10.0
}

fn holes(shop: Workshop) -> List<Vec2> {
  List
    .filled_by(64 * 64, k => (k % 64, k / 64))
    .filter(((x, y)) => shop.plate.covers.at(x, y).resist.opening > 0)
    .map(((x, y)) => center_of(x, y))
}

test "just putting it down pricks a few holes, and each press pricks more within its reach" {
  var shop = Workshop(64, 64)
  middle = vec2(32, 32)
  shop.work([Tool.roulette.stroke(middle, middle)])
  expect 1 <= holes(shop).size <= 15

  for _ in 1..20 { shop.work([Tool.roulette.stroke(middle, middle)]) }
  expect 60 <= holes(shop).size <= 130 and holes(shop).all(at => (at - middle).length() <= 14)
}

// In twentieths of a cell. A pass takes them in turn, so its pace can change as a hand's does.
type Move = Int where 1 <= it <= 4_000
type Moves = List<Move> where 1 <= it.size <= 4

// The cells that are bared on a plate of 64 by 64, by a straight pass through its middle.
fn bared_by(tool: Tool, angle: u8, moves: [Move]) -> Int {
  (middle, heading) = (vec2(32, 32), direction(F32(angle)))
  var made = List<strokes.Stroke>(), gone = -1_300
  while gone < 1_300 {
    from = middle + heading * (F32(gone) / 20)
    gone += moves[made.size % moves.size]
    made.push(tool.stroke(from, middle + heading * (F32(gone) / 20)))
  }

  var shop = Workshop(64, 64)
  shop.work(made)
  shop.plate.covers.cells.items().count(cover => cover.resist.opening > 0)
}

// The roulette pricks about 350 holes here, so two passes differ by 25 or so by chance alone.
test "however a pass is cut into moves, each tool bares about as much" (angle: u8, moves: Moves) {
  set_time_limit(4m)
  tool: Tool = each(:needle, :comb, :roulette, :scraper)
  steady = bared_by(tool, angle, [80])
  expect (bared_by(tool, angle, moves) - steady).abs() <= if tool == :roulette { 150 } else { 4 }
}
