// The example in README.md, step by step.
import test_tabs { wait }
import ../helpers/page { drag, open_studio, press }
import ../helpers/saved_print { save_print, tone }

with test_tabs

test "a newcomer's first line is saved in black, on the other side of a clean print" {
  set_time_limit(48m)
  tab = open_studio()
  press(tab, "New plate")
  drag(tab, [(100.0, 200.5), (300.0, 200.5)])
  for label in ["10 s", "Dip it in the bath"] { press(tab, label) }
  wait(10s)
  press(tab, "Wipe")
  wait(2s)
  press(tab, "Wipe it for me")
  wait(10s)
  press(tab, "Pull a print")
  print = save_print(tab)
  expect tab.downloads()[0].name == "etching.png"

  // `tone` goes by places on the plate, and turns them over itself.
  expect tone(print, 120, 200, 160, 1) >= 85.0 and tone(print, 440, 200, 160, 1) <= 10.0
}
