// Bitten lines, as the person sees them through a new ground.
import test_tabs { BrowserTab, wait }
import ../helpers/page {
  dip, drag, make_passes, press, wipe_clean, with_blank_plate, with_gray_plate,
}
import ../helpers/saved_print { pull, tone }
import ../helpers/screen { average_color, contrast, look }

with test_tabs

// Looks at the plate under each ground, both before and after its middle is stopped out.
fn under_every_cover(tab: BrowserTab, check: fn()) {
  press(tab, "Draw")
  wait(2s)
  for label in ["Wax", "Fine rosin", "Coarse rosin"] {
    if label != "Wax" {
      for pressed in [label, "Lay it"] { press(tab, pressed) }
    }

    for is_painted in [false, true] {
      if is_painted {
        press(tab, "100 cells")
        drag(tab, [(0.0, 270.0), (720.0, 270.0)])
      }

      press(tab, "Needle")
      drag(tab, [(0.0, 310.5), (720.0, 310.5)])
      look(tab)
      check()
    }
  }
}

// The line is seen for 48 cells from column `left`. There's a fresh scratch along row 310.
fn expect_to_show(tab: BrowserTab, left: F64, y: F64, aside: F64) {
  (line, scratch) = (average_color(tab, left, y), average_color(tab, left, 310.5))
  expect contrast(line, average_color(tab, left, y - aside)) >= 30
  expect contrast(line, average_color(tab, left, y + aside)) >= 30
  expect contrast(line, scratch) >= 60 and scratch.r > scratch.b + 60 and line.r < line.b + 25
}

test "a line in a gray shows through every ground and stop-out" {
  set_time_limit(48m)
  tab = with_blank_plate()
  drag(tab, [(200.0, 270.0), (520.0, 270.0)])
  dip(tab, 20)
  for label in ["Fine rosin", "Lay it"] { press(tab, label) }
  dip(tab, 10)
  press(tab, "Wipe")
  under_every_cover(tab, () => expect_to_show(tab, 336.0, 270.0, 8.0))
}

test "a line in a burnished white shows through every ground and stop-out" {
  set_time_limit(48m)
  tab = with_gray_plate()
  wipe_clean(tab)
  make_passes(tab, 20)
  for label in ["Draw", "Needle"] { press(tab, label) }
  drag(tab, [(200.0, 270.0), (520.0, 270.0)])
  dip(tab, 6)
  press(tab, "Wipe")
  under_every_cover(tab, () => expect_to_show(tab, 336.0, 270.0, 5.0))
}

// Each band is 120 cells wide. The first is left white, the next four get 1, 2, 5 and 8 s of
// rosin, and the last is a hollow. Lines cross them all, both under the rosin and over it.
test "whatever is beside it, a line shows if it prints at least 30 darker" {
  set_time_limit(48m)
  tab = with_blank_plate()
  press(tab, "Scraper")
  drag(tab, List.filled_by(14, k => (610.0 + F64(k / 2) * 18.0, [200.0, 340.0][(k + 1) / 2 % 2])))
  press(tab, "Needle")
  drag(tab, [(0.0, 236.5), (720.0, 236.5)])
  dip(tab, 6)
  for label in ["Fine rosin", "Lay it", "100 cells"] { press(tab, label) }
  for bands, seconds in [1, 1, 3, 3] {
    for band in if bands == 0 { [0, 5] } else { [bands, bands] } {
      drag(tab, [(F64(band) * 120.0 + 60.0, 150.0), (F64(band) * 120.0 + 60.0, 390.0)])
    }

    dip(tab, seconds)
  }

  for label in ["Wax", "Lay it", "Needle"] { press(tab, label) }
  for k, seconds in [6, 1, 3] {
    drag(tab, [(0.0, 254.5 + F64(k) * 18.0), (720.0, 254.5 + F64(k) * 18.0)])
    dip(tab, seconds)
  }

  wipe_clean(tab)
  print = pull(tab)
  var lines = List<(F64, F64)>()
  for left in 36..720 by 120 {
    for y in 236..=290 by 18 {
      beside = max(tone(print, left, y - 8, 48, 1), tone(print, left, y + 8, 48, 1))
      if tone(print, left, y, 48, 1) >= beside + 30.0 { lines.push((F64(left), F64(y) + 0.5)) }
    }
  }

  expect lines.size >= 18 and Set.of(lines.map(it => it.0.to_fixed(0))).size == 6
  under_every_cover(tab, () => {
    for (left, y) in lines { expect_to_show(tab, left, y, 8.0) }
  })
}

test "a bitten line shows through every ground and stop-out, and isn't like a fresh scratch" {
  set_time_limit(32m)
  tab = with_blank_plate()
  drag(tab, [(100.0, 100.5), (400.0, 100.5)])
  dip(tab, 3)
  for label in ["Wipe", "Draw"] { press(tab, label) }
  wait(2s)
  for label in ["Wax", "Fine rosin", "Coarse rosin"] {
    if label != "Wax" {
      for pressed in [label, "Lay it"] { press(tab, pressed) }
    }

    press(tab, "Stop out")
    drag(tab, [(280.0, 104.0), (420.0, 104.0)])
    press(tab, "Needle")
    drag(tab, [(100.0, 114.5), (500.0, 114.5)])

    // The pits of a dip mustn't drown the line, whether they're open or painted over.
    if label == "Coarse rosin" {
      dip(tab, 3)
      press(tab, "Stop out")
      drag(tab, [(100.0, 92.0), (150.0, 92.0), (150.0, 40.0)])
    }

    look(tab)
    for left in [100.0, 200.0, 300.0] {
      [beside, line, scratch] = [94.5, 100.5, 114.5].map(y => average_color(tab, left, y)) else {
        panic("there are three rows")
      }

      expect contrast(line, beside) >= 30 and contrast(scratch, beside) >= 30
      expect contrast(line, scratch) >= 60 and scratch.r > scratch.b + 60 and line.r < line.b + 25
    }

    expect contrast(average_color(tab, 200.0, 94.5), average_color(tab, 300.0, 94.5)) >= 60
  }
}
