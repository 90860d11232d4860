// Grounds and aquatint, as the person meets them on the page.
import test_tabs { css, role, wait }
import ../helpers/page {
  begin_dip, dip, drag, ground, hover, is_asked, lose_gpu_for_a_while, press, roll_on_ink, rub,
  rub_hard, stage, with_blank_plate,
}
import ../helpers/saved_print { gray, save_print, saved_color }
import ../helpers/screen { color, is_copper, is_dark, is_paper, look, magnified, row_of_colors }

with test_tabs

test "a worked ground is only replaced with a yes, and comes back after a lost GPU" {
  set_time_limit(32m)
  tab = with_blank_plate()
  expect ground(tab) == "Wax"
  for label in ["Fine rosin", "Stop out"] { press(tab, label) }
  drag(tab, [(200.0, 60.0), (200.0, 140.0)])
  look(tab)
  before = row_of_colors(tab, 80.0)
  expect is_asked(tab, "Coarse rosin") and is_asked(tab, "Wipe")
  look(tab)
  expect ground(tab) == "Fine rosin" and row_of_colors(tab, 80.0) == before

  wait(3s)
  lose_gpu_for_a_while(tab)
  look(tab)
  expect ground(tab) == "Fine rosin" and row_of_colors(tab, 80.0) == before
  expect is_asked(tab, "Coarse rosin") and is_asked(tab, "Wipe")

  begin_dip(tab, 3)
  expect ["Wax", "Fine rosin", "Coarse rosin"].all(label => tab.is_disabled(label))
  wait(3s)
  expect is_asked(tab, "Wax") and not is_asked(tab, "Wipe") and stage(tab) == "Wipe"
}

test "each dusting falls differently, on the same plate or the next" {
  set_time_limit(32m)
  tab = with_blank_plate()
  var dustings = List<List<Int>>()
  for k in 0..3 {
    if k == 2 {
      for label in ["New plate", "Throw it away"] { press(tab, label) }
    }

    press(tab, "Coarse rosin")
    look(tab)
    dustings.push(row_of_colors(tab, 80.0).map(it => Int(it.g)))

    // Any sooner, the next press would be half of a double-click.
    wait(200ms)
  }

  expect Set.of(dustings).size == 3
}

test "rosin that's laid and wiped off with no dip leaves the scales and the print as they were" {
  set_time_limit(32m)
  tab = with_blank_plate()
  drag(tab, [(100.0, 100.5), (400.0, 100.5)])
  dip(tab, 6)
  figures = tab.texts(css(".ledger dd"))
  for is_dusted in [false, true] {
    if is_dusted {
      for label in ["Draw", "Coarse rosin", "Fine rosin"] { press(tab, label) }
      expect ground(tab) == "Fine rosin"
    }

    press(tab, "Wipe")
    expect tab.count(role(:dialog)) == 0
    wait(5s)
    rub(tab, 100.0)
    press(tab, "Print")
    _ = save_print(tab)
  }

  expect tab.downloads()[1].body == tab.downloads()[0].body
  expect tab.texts(css(".ledger dd")) == figures and figures[1] != "0.000 g"
  press(tab, "Draw")
  expect ground(tab) == "Wax"
}

test "the loupe shows grains from above, and its cut shows them and the pits between them" {
  set_time_limit(32m)
  (above, in_grain, in_pit) = (8.0, 35.3, 36.9)
  tab = with_blank_plate()
  press(tab, "Coarse rosin")
  hover(tab, 290.5, 150.5)
  look(tab)
  share = List.filled_by(3, k => {
    row = List.filled_by(56, x => magnified(tab, F64(x - 28), [above, in_grain, in_pit][k]))
    row.count(it => [it.g > 150, it.b < 100, not is_copper(it)][k]) * 100 / 56
  })

  expect 20 < share[0] < 80 and 20 < share[1] < 80 and share[2] == 0

  dip(tab, 6)
  hover(tab, 290.5, 150.5)
  look(tab)
  pits = List.filled_by(56, x => not is_copper(magnified(tab, F64(x - 28), in_pit)))
  grains = List.filled_by(56, x => magnified(tab, F64(x - 28), in_grain).b < 100)
  expect pits.count(it => it) > 10 and grains.count(it => it) > 10
  expect List.filled_by(56, x => pits[x] and grains[x]).all(it => not it)
}

test "the brush starts at 36 cells, shows its reach before it's pressed, and keeps its width" {
  set_time_limit(32m)
  tab = with_blank_plate()
  expect tab.texts(css(".brushes [aria-pressed=true]")) == ["36 cells"]

  // Choosing a width picks up the brush. With no pointer, its ring is around the loupe's place.
  press(tab, "100 cells")
  look(tab)
  expect [-0.5, 0.0, 0.5].any(it => color(tab, 430.0, 412.0 + it).b > 150)
  hover(tab, 200.0, 200.0)
  look(tab)
  expect [-0.5, 0.0, 0.5].any(it => color(tab, 200.0, 150.0 + it).b > 150)
  expect is_dark(color(tab, 200.0, 155.0)) and is_dark(color(tab, 430.0, 412.0))

  for label in ["Needle", "New plate", "Stop out"] { press(tab, label) }
  drag(tab, [(100.0, 300.0), (400.0, 300.0)])
  look(tab)
  expect tab.texts(css(".brushes [aria-pressed=true]")) == ["100 cells"]
  expect [248.0, 252.0, 348.0, 352.0].map(y => color(tab, 200.0, y).r > 70)
    == [false, true, true, false]
}

// tones/aquatint.tests tries both rosins, on a smaller plate.
test "six bands that are stopped out in turn are saved as six steps from white to black" {
  set_time_limit(48m)
  tab = with_blank_plate()
  for label in ["Fine rosin", "100 cells"] { press(tab, label) }
  for band, seconds in [1, 3, 6, 10, 20] {
    left = F64(band) * 120.0
    drag(tab, [
      (left + 50.0, -20.0),
      (left + 50.0, 560.0),
      (left + 70.0, 560.0),
      (left + 70.0, -20.0),
    ])
    dip(tab, seconds)
  }

  // The top of the plate is wiped clean, and its bottom is left for the first band to show 100.
  roll_on_ink(tab)
  rub_hard(tab, 150.0)
  press(tab, "Print")
  picture = save_print(tab)
  (clean, unwiped) = (gray(picture, 40, 130, 40, 40), gray(picture, 40, 430, 40, 40))
  tones = List.filled_by(
    6,
    band => (clean - gray(picture, 40 + band * 120, 130, 40, 40)) / (clean - unwiped) * 100.0,
  )
  expect List.filled_by(100, k => saved_color(picture, 610 + k, 150)).all(is_paper)
  expect 3.0 <= tones[1] <= 20.0 and tones[5] >= 85.0
  for band in 1..6 { expect tones[band] >= tones[band - 1] + 8.0 }
  expect tab.texts(css(".ledger .total dd")) == ["261.273 g"]
}
