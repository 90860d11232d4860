// Bitten lines, as the person sees them through a new ground.
import test_tabs { BrowserTab, wait }
import ./studio {
  average_color, contrast, dip, drag, look, make_passes, press, pull, tone, wipe_clean,
  with_blank_plate,
}

with test_tabs

// Looks at the plate under each ground, both before and after its middle is stopped out.
fn under_every_cover(tab: BrowserTab, check: fn()) {
  press(tab, "Draw")
  wait(2s)
  for label in ["Wax", "Fine rosin", "Coarse rosin"] {
    if label != "Wax" {
      for pressed in [label, "Lay it"] { press(tab, pressed) }
    }

    for is_painted in [false, true] {
      if is_painted {
        press(tab, "100 cells")
        drag(tab, [(0.0, 270.0), (720.0, 270.0)])
      }

      press(tab, "Needle")
      drag(tab, [(0.0, 310.5), (720.0, 310.5)])
      look(tab)
      check()
    }
  }
}

// The line is seen for 48 cells from column `left`. There's a fresh scratch along row 310.
fn expect_to_show(tab: BrowserTab, left: F64, y: F64, aside: F64) {
  (line, scratch) = (average_color(tab, left, y), average_color(tab, left, 310.5))
  expect contrast(line, average_color(tab, left, y - aside)) >= 30
  expect contrast(line, average_color(tab, left, y + aside)) >= 30
  expect contrast(line, scratch) >= 60 and scratch.r > scratch.b + 60 and line.r < line.b + 25
}

test "a line in a gray shows through every ground and stop-out" {
  set_time_limit(48m)
  tab = with_blank_plate()
  drag(tab, [(200.0, 270.0), (520.0, 270.0)])
  dip(tab, 20)
  for label in ["Fine rosin", "Lay it"] { press(tab, label) }
  dip(tab, 10)
  press(tab, "Wipe")
  under_every_cover(tab, () => expect_to_show(tab, 336.0, 270.0, 8.0))
}

test "a line in a burnished white shows through every ground and stop-out" {
  set_time_limit(48m)
  tab = with_blank_plate()
  press(tab, "Fine rosin")
  dip(tab, 10)
  wipe_clean(tab)
  make_passes(tab, 20)
  for label in ["Draw", "Needle"] { press(tab, label) }
  drag(tab, [(200.0, 270.0), (520.0, 270.0)])
  dip(tab, 6)
  press(tab, "Wipe")
  under_every_cover(tab, () => expect_to_show(tab, 336.0, 270.0, 5.0))
}
