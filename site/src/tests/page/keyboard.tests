// Working the bench with the keys alone.
import test_tabs { css, wait }
import ../helpers/page { stroke_by_keys, with_blank_plate }
import ../helpers/screen { color, is_copper, is_dark, look, magnified, share_of }

with test_tabs

// The loupe starts at (430, 462), where the first picture has its detail, and the keys go from
// there.
test "a person with only a keyboard can scratch a line" {
  set_time_limit(32m)
  tab = with_blank_plate()
  stroke_by_keys(tab, "left", 10)
  tab.focus("Needle")
  look(tab)
  expect is_copper(color(tab, 400.0, 462.5)) and is_dark(color(tab, 360.0, 462.5))
}

test "the keys take any tool, and the loupe, wherever a pointer can" {
  set_time_limit(32m)
  tab = with_blank_plate()
  for (tool, arrow) in [
    ("Scraper", "up"), ("Comb", "left"), ("Roulette", "up"), ("Needle", "right"),
  ] {
    tab.press_in(tool, "enter")
    stroke_by_keys(tab, arrow, 20)
  }

  // From (430.5, 222.5), two arrows draw a slant. The tool only marks while the space bar is down.
  for key in ["space", "right", "down"] { tab.key_down(key) }
  for _ in 0..9 { tab.key_repeat("down") }
  for key in ["space", "right", "down"] { tab.key_up(key) }
  for _ in 0..20 { tab.press("down") }

  // The loupe comes to rest ten cells from the scraper's edge, which is at 443.5.
  for _ in 0..7 { tab.press("left") }
  tab.press("shift+left")
  look(tab)
  expect is_copper(magnified(tab, -11.0, 8.0)) and is_dark(magnified(tab, -8.5, 8.0))

  // Leaving the bench lets go of the tool, even if the key is still down.
  tab.key_down("space")
  tab.focus("Stop out")
  tab.key_up("space")
  tab.focus(css("#bench"))
  for _ in 0..10 { tab.press("right") }
  tab.focus("Stop out")
  look(tab)
  expect is_copper(color(tab, 440.0, 400.0)) and is_copper(color(tab, 370.0, 334.5))
  expect 0.0 < share_of(k => color(tab, 310.5, 250.0 + k * 3.0), it => not is_dark(it)) < 0.9
  expect is_copper(color(tab, 370.0, 222.5)) and is_copper(color(tab, 466.5, 252.5))
  expect is_dark(color(tab, 496.5, 340.0)) and is_dark(color(tab, 480.0, 402.5))

  tab.press_in("Wipe", "enter")
  tab.press_in("Take it off", "enter")
  wait(2s)
  for arrow in ["left", "right", "left", "right", "left"] { stroke_by_keys(tab, arrow, 30) }
  tab.press_in("Roller", "enter")
  stroke_by_keys(tab, "right", 8)
  tab.focus("Roller")
  look(tab)
  expect is_dark(color(tab, 310.0, 402.0)) and is_copper(color(tab, 370.0, 402.0))
}
