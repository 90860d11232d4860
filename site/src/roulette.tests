// The gray that the roulette gives. A pass here goes along row 20, and runs off both ends.
import shading { direction, vec2 }
import ./aquatint { dip, printed, tone }
import ./strokes { Tool, center_of }
import ./workshop { Workshop }

fn tone_after(passes: Int, moves_to_a_cell: F32) -> F64 {
  var shop = Workshop(200, 40)
  moves = (240 * moves_to_a_cell).round().to_int_clamped(1, 9_999)
  places = List.filled_by(moves + 1, k => vec2(F32(k) / moves_to_a_cell - 20, 20))
  for _ in 0..passes {
    shop.work(List.filled_by(moves, k => Tool.roulette.stroke(places[k], places[k + 1])))
  }

  dip(edit shop, 10)
  tone(printed(shop), 0, 16, width: 200, height: 8)
}

test "a slow roulette prints the same gray as a quick one" {
  set_time_limit(4m)
  moves_to_a_cell: List<F32> = [0.25, 1, 4, 10]
  tones = moves_to_a_cell.map(it => tone_after(1, it))
  expect (tones[0] - 52.0).abs() <= 5.0
  expect tones.all(a => tones.all(b => a - b <= 10.0))
}

test "a second pass makes it darker, even by the very same moves" {
  set_time_limit(4m)
  expect tone_after(2, 0.25) >= tone_after(1, 0.25) + 10.0
}
