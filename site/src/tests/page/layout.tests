// How the page fits a laptop and a phone.
import test_tabs { css, wait }
import ../helpers/page {
  ground, open_studio, pixel, press, press_by_keys, stroke_by_keys, with_blank_plate,
}
import ../helpers/screen { color, expect_to_fit, is_copper, is_dark, look }

with test_tabs

test "the scales are in sight beside all of the controls, in a laptop's window" {
  set_time_limit(32m)
  tab = with_blank_plate()
  ledger = tab.bounding_box(css(".ledger"))
  expect ledger.y + ledger.height <= 680.0
}

test "the page fits a phone, and a finger draws while a second one is ignored" {
  set_time_limit(32m)
  tab = with_blank_plate()
  tab.resize(390, 800, pixel_ratio: 2.0)
  wait(200ms)
  expect not tab.overflows_horizontally(css("html"))

  press(tab, "Scraper")
  (from, to, other) = (pixel(tab, 100.0, 100.0), pixel(tab, 300.0, 100.0), pixel(tab, 100.0, 400.0))
  tab.finger_down(css("#bench"), from.0, from.1)
  tab.finger_down(css("#bench"), other.0, other.1, finger: 2)
  tab.finger_move(css("#bench"), to.0, to.1)
  tab.finger_up(finger: 2)
  tab.finger_up()
  look(tab)
  expect is_copper(color(tab, 200.0, 100.0))
  expect is_dark(color(tab, 100.0, 250.0)) and is_dark(color(tab, 100.0, 400.0))
}

test "an aquatint can be painted and dipped on a phone, by the keyboard alone" {
  set_time_limit(32m)
  width = each(320, 375)
  tab = open_studio()
  tab.resize(width, 640)
  expect_to_fit(tab, width)
  for label in ["New plate", "Coarse rosin", "12 cells"] { press_by_keys(tab, label) }
  stroke_by_keys(tab, "left", 10)
  for label in ["1 s", "Dip it in the bath"] { press_by_keys(tab, label) }
  expect_to_fit(tab, width)
  wait(1500ms)
  look(tab)
  expect_to_fit(tab, width)
  expect ground(tab) == "Coarse rosin" and tab.texts(css(".dips")) == ["Dips so far: 1.0 s"]
  expect [452.0, 462.5, 473.0].map(y => color(tab, 385.0, y).g < 70) == [false, true, false]
}
