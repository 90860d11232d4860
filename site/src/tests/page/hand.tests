// That a stroke is made with the tool that the person sees, and only by their own movement.
import test_tabs { BrowserTab, css, wait }
import ../helpers/page {
  begin_dip, drag, hover, pixel, press, roll_on_ink, shown_tool, stroke_by_keys, wipe_clean,
  with_blank_plate, with_gray_plate,
}
import ../helpers/saved_print { pull, tone }
import ../helpers/screen { color, is_copper, is_dark, look }

with test_tabs

test "drags that take over from the etcher's rag don't burnish" {
  set_time_limit(48m)
  tab = with_gray_plate()
  for label in ["Wipe", "Burnisher", "Wipe it for me"] { press(tab, label) }
  wait(2s)
  hover(tab, 200.0, 270.0)
  expect shown_tool(tab) == "Rag"
  for _ in 0..3 { drag(tab, [(200.0, 270.0), (520.0, 270.0)]) }

  press(tab, "Draw")
  wipe_clean(tab)
  print = pull(tab)
  expect (tone(print, 260, 266, 200, 8) - tone(print, 260, 236, 200, 8)).abs() < 4.0
}

// The rag takes ink off a wide track, the burnisher off a narrow one, and the roller takes none.
test "whatever was chosen, a pointer or a key takes over with the tool that's shown, and keeps it" {
  set_time_limit(32m)
  (chosen, is_by_keys) = (each("Roller", "Burnisher"), each(false, true))
  tab = with_blank_plate()
  roll_on_ink(tab)
  for label in [chosen, "Wipe it for me"] { press(tab, label) }
  expect shown_tool(tab) == "Rag"
  for pass in 0..8 {
    if is_by_keys {
      stroke_by_keys(tab, ["left", "right"][pass % 2], 30)
      wait(200ms)
    } else {
      drag(tab, [(250.0, 462.0), (430.0, 462.0)])
    }

    expect shown_tool(tab) == "Rag"
  }

  tab.focus("Rag")
  look(tab)
  expect is_copper(color(tab, 320.0, 440.0))
}

test "a drag takes over from a sketch with the needle that's shown, and not with the scraper" {
  set_time_limit(32m)
  tab = with_blank_plate()
  for label in ["Scraper", "Sketch one for me"] { press(tab, label) }
  expect shown_tool(tab) == "Needle"
  drag(tab, [(300.0, 525.5), (400.0, 525.5)])
  look(tab)
  expect is_copper(color(tab, 350.0, 525.5)) and is_dark(color(tab, 350.0, 531.0))
  expect shown_tool(tab) == "Needle"
}

test "the burnisher is still chosen at the next plate's Wipe" {
  set_time_limit(32m)
  tab = with_blank_plate()
  for label in ["Wipe", "Burnisher", "New plate", "Throw it away"] { press(tab, label) }
  expect shown_tool(tab) == "Needle"
  roll_on_ink(tab)
  expect shown_tool(tab) == "Burnisher"
}

// Goes from a print to a stage, and presses the pointer down while the view is still gliding back.
// It's held for 2 s, and moved by one pixel.
fn hold_on_the_way_to(tab: BrowserTab, label: Str) {
  press(tab, "Print")
  wait(6s)
  tab.click(label)
  wait(500ms)
  (x, y) = pixel(tab, 300.0, 310.0)
  tab.point_at(css("#bench"), x, y)
  tab.pointer_down()
  wait(2s)
  tab.point_at(css("#bench"), x + 1.0, y)
  tab.pointer_up()
  tab.hover(css("h1"))
  wait(3s)
}

// How far apart the first and the last of some numbers are.
fn spread(numbers: [Int]) -> Int { (numbers.max() else 0) - (numbers.min() else 0) }

test "a tool that's all but still while the view glides back leaves no streak" {
  set_time_limit(48m)
  tab = with_gray_plate()
  wipe_clean(tab)
  press(tab, "Burnisher")
  before = pull(tab)
  hold_on_the_way_to(tab, "Wipe")
  after = pull(tab)
  var columns = List<Int>(), rows = List<Int>()
  for y in 0..after.height {
    for x in 0..after.width {
      if after.color_at(x, y) == before.color_at(x, y) { continue }
      columns.push(x / 2)
      rows.push(y / 2)
    }
  }

  expect spread(columns) < 30 and spread(rows) < 30

  hold_on_the_way_to(tab, "Draw")
  look(tab)
  scratched = List
    .filled_by(400 * 20, k => (200 + k % 400, 300 + k / 400))
    .filter(((x, y)) => is_copper(color(tab, F64(x), F64(y))))
  expect not scratched.is_empty() and spread(scratched.map(it => it.0)) < 4
}

test "scrolling the plate under a needle that's all but still scratches no line" {
  set_time_limit(32m)
  tab = with_blank_plate()
  tab.resize(820, 600)
  wait(200ms)
  (x, y) = pixel(tab, 300.0, 200.0)
  tab.point_at(css("#bench"), x, y)
  tab.pointer_down()
  top = tab.bounding_box(css("#bench")).y
  tab.scroll_by(css("#bench"), 0.0, 100.0)
  wait(500ms)
  expect tab.bounding_box(css("#bench")).y == top - 100.0
  tab.point_at(css("#bench"), x + 1.0, y + 100.0)
  tab.pointer_up()
  tab.hover(css("h1"))
  look(tab)
  expect List.filled_by(100, k => color(tab, 300.0, 210.0 + F64(k))).all(is_dark)
}

test "the chosen tool is shown at the pointer, until the pointer leaves" {
  set_time_limit(32m)
  tab = with_blank_plate()
  hover(tab, 200.0, 200.0)
  look(tab)
  expect color(tab, 295.0, 288.0).r > 110

  tab.hover(css("h1"))
  look(tab)
  expect is_dark(color(tab, 295.0, 288.0))

  roll_on_ink(tab)
  hover(tab, 200.0, 200.0)
  look(tab)
  expect color(tab, 192.0, 190.0).g > 100 and is_dark(color(tab, 295.0, 288.0))
}

test "a feather that's still held when the timer lifts the plate doesn't turn into a needle" {
  set_time_limit(32m)
  tab = with_blank_plate()
  begin_dip(tab, 3)
  hover(tab, 100.0, 100.5)
  tab.pointer_down()
  wait(4s)
  expect tab.is_visible("Dip it in the bath")
  hover(tab, 400.0, 100.5)
  tab.pointer_up()
  look(tab)
  expect is_dark(color(tab, 250.0, 100.5))
}

// The button's release is only reported once the pointer is where it was going anyway.
test "a context menu in mid-drag lifts the needle until the next press" {
  set_time_limit(32m)
  tab = with_blank_plate()
  hover(tab, 100.0, 100.5)
  tab.pointer_down()
  hover(tab, 200.0, 100.5)
  tab.fire_event(css("#bench"), "contextmenu")
  hover(tab, 500.5, 400.5)
  hover(tab, 500.5, 200.0)
  tab.pointer_up()
  drag(tab, [(100.0, 300.5), (200.0, 300.5)])
  look(tab)
  expect is_copper(color(tab, 150.0, 100.5)) and is_copper(color(tab, 150.0, 300.5))
  expect is_dark(color(tab, 350.5, 250.5)) and is_dark(color(tab, 500.5, 300.0))
}

test "whatever holds a tool down, nothing is marked between a context menu and the next press" {
  set_time_limit(32m)
  tab = with_blank_plate()
  press(tab, "Scraper")
  hover(tab, 100.0, 100.0)
  tab.focus(css("#bench"))
  is_mouse = each(true, false)
  if is_mouse { tab.pointer_down() } else { tab.key_down("space") }
  tab.key_down("down")
  tab.fire_event(css("#bench"), "contextmenu")

  // Both the keys and the pointer move on, and the arrow that was held no longer counts.
  for _ in 0..20 { tab.press("right") }
  if is_mouse { tab.key_down("space") } else { tab.key_repeat("space") }
  for _ in 0..10 { tab.press("right") }
  tab.key_up("space")
  hover(tab, 280.0, 400.0)
  look(tab)
  expect is_copper(color(tab, 100.0, 100.0)) and is_copper(color(tab, 260.0, 106.0))
  expect is_dark(color(tab, 160.0, 106.0)) and is_dark(color(tab, 280.0, 250.0))
}
