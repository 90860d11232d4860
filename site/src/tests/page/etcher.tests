// Watching the etcher, and taking over.
import test_tabs { becomes_true, css, role, wait }
import ../helpers/page { drag, open_studio, press }
import ../helpers/screen { color, is_copper, is_dark, look, share_of }

with test_tabs

test "the page opens on the etcher at work, who goes on to the bath and stops when asked" {
  set_time_limit(32m)
  tab = open_studio()
  look(tab)
  expect share_of(k => color(tab, 40.0 + k * 14.0, 340.0 + k * 3.0), is_copper) > 0.05
  expect tab.has_text(role(:status), "A needle scratches through the wax")

  expect becomes_true(10s, () => tab.has_text(role(:status), "A short dip"))
  wait(500ms)
  press(tab, "Take over")
  expect tab.count(role(:status)) == 0
  wait(6s)
  expect tab.texts(css(".dips")) == ["Dips so far: 3.0 s"]
  look(tab)
  expect share_of(k => color(tab, 40.0 + k * 14.0, 30.0), it => is_dark(it) or it.g > 45) == 1.0

  press(tab, "Watch")
  expect tab.has_text(role(:status), "A needle") and tab.has_text(css(".dips"), "No dips")
}

test "the etcher sketches a picture, and steps aside when the person draws" {
  set_time_limit(32m)
  tab = open_studio()
  press(tab, "Sketch one for me")
  wait(1s)
  drag(tab, [(300.0, 525.5), (400.0, 525.5)])
  wait(9s)
  look(tab)
  expect is_copper(color(tab, 350.0, 525.5))
  expect share_of(k => color(tab, 500.0 + k * 7.0, 470.0 + k), is_dark) == 1.0

  press(tab, "Sketch one for me")
  press(tab, "Throw it away")
  wait(9s)
  look(tab)
  expect share_of(k => color(tab, 500.0 + k * 7.0, 470.0 + k), is_copper) > 0.1
}

test "choosing a time lets a sketch go on to its end, but takes over from Watch" {
  set_time_limit(32m)
  tab = open_studio()
  press(tab, "6 s")
  expect tab.is_visible("Watch") and tab.count(role(:status)) == 0

  // The second sketch is the shell, whose bottom right is drawn late.
  press(tab, "Sketch one for me")
  wait(400ms)
  press(tab, "Sketch one for me")
  wait(2s)
  press(tab, "20 s")
  look(tab)
  expect share_of(k => color(tab, 500.0 + k * 7.0, 470.0 + k), is_copper) == 0.0
  wait(7s)
  look(tab)
  expect share_of(k => color(tab, 500.0 + k * 7.0, 470.0 + k), is_copper) > 0.1
  expect tab.texts(css(".timer [aria-pressed=true]")) == ["20 s"]
}
