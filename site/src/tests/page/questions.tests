// What the page and the browser ask before the person's work is lost.
import test_tabs { role, wait }
import ../helpers/page { drag, ground, hover, is_asked, press, with_blank_plate }
import ../helpers/screen { color, is_copper, is_dark, look }

with test_tabs

test "no single press of a button throws away the person's drawing" {
  set_time_limit(32m)
  tab = with_blank_plate()
  drag(tab, [(300.0, 530.5), (400.0, 530.5)])
  for label in ["Watch", "Sketch one for me", "New plate", "Wipe"] {
    press(tab, label)
    tab.press("escape")
    wait(2s)
    look(tab)
    expect is_copper(color(tab, 350.0, 530.5)) and is_dark(color(tab, 350.0, 520.0))
  }
}

test "the page only asks about what would really be lost" {
  set_time_limit(32m)
  tab = with_blank_plate()
  hover(tab, 300.0, 100.5)
  press(tab, "Watch")
  expect tab.count(role(:dialog)) == 0 and tab.is_visible("Take over")

  // Lines that have been bitten outlast the wax, and stopping them out adds none.
  drag(tab, [(300.0, 530.5), (400.0, 530.5)])
  press(tab, "Bite")
  press(tab, "Draw")
  press(tab, "Stop out")
  drag(tab, [(300.0, 530.5), (400.0, 530.5)])
  press(tab, "Wipe")
  expect tab.count(role(:dialog)) == 0 and tab.is_visible("Pull a print")

  press(tab, "New plate")
  expect tab.is_visible("Throw this plate away?")
  press(tab, "Cancel")
  expect tab.is_visible("Pull a print")

  // A second state's lines are at stake again, even after some of them are stopped out.
  press(tab, "Draw")
  press(tab, "Needle")
  drag(tab, [(300.0, 100.5), (400.0, 100.5)])
  press(tab, "Stop out")
  drag(tab, [(300.0, 100.5)])
  press(tab, "Wipe")
  expect tab.is_visible("Take off the wax?") and tab.is_visible("Dip it in the bath")
  press(tab, "Take it off")
  expect tab.is_visible("Pull a print")
}

test "the browser asks before a reload only if the person has a plate or a print to lose" {
  set_time_limit(32m)
  tab = with_blank_plate()
  tab.reload()
  wait(200ms)
  expect tab.browser_messages().is_empty()

  drag(tab, [(300.0, 530.5), (400.0, 530.5)])
  tab.reload()
  wait(200ms)
  expect tab.browser_messages() == ["Leave site?"]

  for label in ["Wipe", "Print", "New plate", "Throw it away"] { press(tab, label) }
  tab.reload()
  expect tab.browser_messages() == ["Leave site?", "Leave site?"]
}

test "a stroke is asked about even if a ground is chosen in the same frame" {
  set_time_limit(32m)
  tab = with_blank_plate()
  press(tab, "Fine rosin")
  hover(tab, 100.0, 100.0)
  tab.pointer_down()
  tab.pointer_up()
  press(tab, "Wax")
  expect tab.is_visible("Lay a new ground?") and ground(tab) == "Fine rosin"
  press(tab, "Lay it")
  expect ground(tab) == "Wax" and not is_asked(tab, "Wax")
}
