import test_tabs { css, open_tab, role, wait }
import ./studio {
  color, drag, is_copper, is_dark, look, open_studio, press, share_of, with_blank_plate,
}

with test_tabs

test "a browser with no GPU is told why there's no plate" {
  expect open_tab("/").texts(role(:alert)) == ["This page needs WebGPU."]
}

test "the needle bares copper under the pointer, and the brush covers it again" {
  set_time_limit(2m)
  tab = with_blank_plate()
  drag(tab, [(100.0, 100.5), (400.0, 100.5)])
  drag(tab, [(100.0, 300.5), (400.0, 300.5)])
  press(tab, "Stop out")
  expect tab.has_text(css(".advice"), "Cover what's deep enough")
  drag(tab, [(200.0, 60.0), (200.0, 140.0)])
  look(tab)
  expect is_copper(color(tab, 300.0, 100.5)) and is_copper(color(tab, 200.0, 300.5))
  expect is_dark(color(tab, 300.0, 110.0)) and is_dark(color(tab, 250.0, 200.5))

  varnish = color(tab, 200.0, 100.5)
  expect 70 < varnish.r < 150 and varnish.g < 60

  press(tab, "New plate")
  look(tab)
  expect is_dark(color(tab, 300.0, 100.5))
}

test "the roller blackens the plate, and the rag brings back copper where it's rubbed" {
  set_time_limit(2m)
  tab = with_blank_plate()
  expect tab.is_disabled("Print")
  press(tab, "Wipe")
  wait(2s)
  drag(tab, List.filled_by(6, k => (100.0 + F64(k % 2) * 200.0, 150.0)))
  look(tab)
  expect is_copper(color(tab, 200.0, 150.0)) and is_dark(color(tab, 500.0, 400.0))
  expect tab.is_enabled("Print")
}

test "the etcher sketches a picture, and steps aside when the person draws" {
  set_time_limit(2m)
  tab = open_studio()
  press(tab, "Sketch one for me")
  wait(1s)
  drag(tab, [(300.0, 525.5), (400.0, 525.5)])
  wait(9s)
  look(tab)
  expect share_of(tab, (200.0, 22.0), (10.0, 1.0), is_copper) > 0.1
  expect share_of(tab, (500.0, 470.0), (7.0, 1.0), is_dark) == 1.0

  press(tab, "Sketch one for me")
  wait(9s)
  look(tab)
  expect share_of(tab, (500.0, 470.0), (7.0, 1.0), is_copper) > 0.1
}
