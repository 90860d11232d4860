// The tones that rosin gives, from the ground to the print.
import shading { vec2 }
import ../../ground { Ground }
import ../../ink
import ../../strokes { Brush, Stroke, Tool }
import ../../workshop { Workshop }
import ../helpers/small_plate { dip, dusted, rosins, tone, total_copper, trial_print }

// Stops out the columns from `left` up to `right`.
fn stop_out(edit shop: Workshop, left: Int, right: Int) {
  (x, radius) = (F32(left + right) / 2, F32(right - left) / 2)
  shop.work([Stroke { ..Tool.brush.stroke(vec2(x, -9), vec2(x, 999)), radius }])
}

test "bands that are stopped out one after another print in clear steps from white to black" {
  set_time_limit(4m)
  var shop = dusted(288, 48, rosins[each(0, 1)])
  for band, seconds in [1, 3, 6, 10, 20] {
    stop_out(edit shop, band * 48, band * 48 + 48)
    dip(edit shop, seconds)
  }

  print = trial_print(shop)
  tones = List.filled_by(6, band => tone(print, 244 - band * 48, 4))
  expect tones[0].abs() < 0.01 and 3.0 <= tones[1] <= 20.0 and tones[5] >= 85.0
  for band in 1..6 { expect tones[band] >= tones[band - 1] + 8.0 }
  expect total_copper(shop.plate.cells.cells.items()) == 288 * 48 * 60_000
}

// A whole plate spends its bath, while a small patch has fresh liquid to the end.
test "from 1 s to 40 s longer is darker, over a whole plate or in one patch of it" {
  set_time_limit(4m)
  width = each(48, 288)
  var shop = dusted(width, 48, rosins[each(0, 1)])
  if width > 48 { stop_out(edit shop, 48, width) }
  var tones = List<F64>()
  for seconds in [1, 1, 1, 3, 4, 5, 5, 5, 5, 5, 5] {
    dip(edit shop, seconds)
    tones.push(tone(trial_print(shop), width - 44, 4))
  }

  expect 3.0 <= tones[0] <= 20.0 and tones[10] >= 85.0
  for k in 1..tones.size { expect tones[k] > tones[k - 1] }
}

test "too long a dip leaves a pale hollow, and sooner with fine rosin" {
  set_time_limit(4m)
  tones = [(Ground.fine_rosin, 40), (:fine_rosin, 120), (:coarse_rosin, 120)].map(
    ((rosin, seconds)) => {
      var shop = dusted(48, 48, rosin)
      dip(edit shop, seconds)
      tone(trial_print(shop), 4, 4)
    }
  )

  expect tones[1] <= tones[0] - 30.0 and tones[2] > tones[1]
}

// On a plate that's open all over, the bath is spent before that.
test "a patch of coarse rosin goes pale too in the end" {
  set_time_limit(4m)
  var shop = dusted(240, 48, :coarse_rosin)
  stop_out(edit shop, 60, 240)
  dip(edit shop, 150)
  expect tone(trial_print(shop), 196, 4) < 70.0
}

test "up to 20 s, squares of 40 cells that had the same time are within 12 of each other" {
  set_time_limit(4m)
  var shop = dusted(192, 144, rosins[each(0, 1)])
  for seconds in [1, 3, 6, 10] {
    dip(edit shop, seconds)
    print = trial_print(shop)
    tones = List.filled_by(30, k => tone(print, k % 6 * 30, k / 6 * 26)).sorted_by(it => it)
    expect tones[29] - tones[0] <= 12.0
  }
}

test "a line through stop-out prints black, and the middle of a painted band stays white" {
  set_time_limit(4m)
  var shop = dusted(192, 48, :fine_rosin)
  for (brush, middle) in [(Brush.broad, 60), (:medium, 150)] {
    stop_out(edit shop, middle - brush.width / 2, middle + brush.width / 2)
  }

  shop.work([Tool.needle.stroke(vec2(60.5, -9), vec2(60.5, 60))])
  dip(edit shop, 20)
  print = trial_print(shop)
  for y in 0..48 {
    expect print.at(131, y) >= 5_000
    for x in 140..160 {
      expect shop.plate.cells.at(x, y).depth() == 0 and print.at(191 - x, y) == ink.plate_tone
    }
  }
}

test "the drawing under rosin is remembered through its dips and its stop-out, until it's scratched" {
  var shop = Workshop(40, 30)
  shop.work([Tool.needle.stroke(vec2(10.5, -9), vec2(10.5, 99))])
  dip(edit shop, 3)
  shop.lay_ground(:fine_rosin, 1)
  drawing = shop.plate.covers.cells.items().map(cover => cover.look.old_work.hold)
  expect drawing[10] + ink.plate_tone == trial_print(shop).at(29, 0) and drawing[10] > 1_000
  expect drawing[13..40].all(it => it == 0)

  dip(edit shop, 6)
  stop_out(edit shop, 0, 40)
  expect shop.plate.covers.cells.items().map(cover => cover.look.old_work.hold) == drawing

  shop.work([Tool.needle.stroke(vec2(30.5, -9), vec2(30.5, 99))])
  dip(edit shop, 6)
  stop_out(edit shop, 0, 40)
  shown = List.filled_by(30, y => shop.plate.covers.at(30, y).look.old_work.hold + ink.plate_tone)
  print = trial_print(shop)
  expect shown == List.filled_by(30, y => print.at(9, y)) and shown.all(it => it > 2_500)
}

fn columns_with_line(shop: Workshop) -> List<Int> {
  List.filled_by(40, x => x).filter(x => shop.plate.covers.at(x, 15).look.old_work.is_line)
}

test "a line is told from an aquatint through later grounds, until it's rubbed out" {
  var shop = dusted(40, 30, :fine_rosin)
  shop.work([Tool.needle.stroke(vec2(20.5, -9), vec2(20.5, 99))])
  dip(edit shop, 3)
  for ground in Ground.all {
    shop.lay_ground(ground, 2)
    expect columns_with_line(shop) == [20]
  }

  shop.enter(:inking)
  shop.work([Tool.burnisher.stroke(vec2(0, 15), vec2(40, 15)); 20])
  shop.enter(:drawing)
  expect columns_with_line(shop).is_empty()
}

test "a line through stop-out is bitten exactly alike, whichever ground is under that" {
  metals = Ground.all.map(ground => {
    var shop = Workshop(48, 24)
    shop.lay_ground(ground, 1)
    stop_out(edit shop, 0, 48)
    shop.work([Tool.needle.stroke(vec2(14, 4), vec2(33, 20))])
    dip(edit shop, 40)
    shop.plate.cells.cells.items().map(cell => cell.metal)
  })

  expect metals[0].any(metal => metal < 50_000)
  expect metals[1] == metals[0] and metals[2] == metals[0]
}
