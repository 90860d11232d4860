// That a stroke is made with the tool that the person sees, and only by their own movement.
import test_tabs { BrowserTab, css, wait }
import ./tests/helpers/page {
  drag, hover, pixel, press, roll_on_ink, shown_tool, stroke_by_keys, wipe_clean, with_blank_plate,
  with_gray_plate,
}
import ./tests/helpers/saved_print { pull, tone }
import ./tests/helpers/screen { color, is_copper, is_dark, look }

with test_tabs

test "drags that take over from the etcher's rag don't burnish" {
  set_time_limit(48m)
  tab = with_gray_plate()
  for label in ["Wipe", "Burnisher", "Wipe it for me"] { press(tab, label) }
  wait(2s)
  hover(tab, 200.0, 270.0)
  expect shown_tool(tab) == "Rag"
  for _ in 0..3 { drag(tab, [(200.0, 270.0), (520.0, 270.0)]) }

  press(tab, "Draw")
  wipe_clean(tab)
  print = pull(tab)
  expect (tone(print, 260, 266, 200, 8) - tone(print, 260, 236, 200, 8)).abs() < 4.0
}

// The rag takes ink off a wide track, the burnisher off a narrow one, and the roller takes none.
test "whatever was chosen, a pointer or a key takes over with the tool that's shown, and keeps it" {
  set_time_limit(32m)
  (chosen, is_by_keys) = (each("Roller", "Burnisher"), each(false, true))
  tab = with_blank_plate()
  roll_on_ink(tab)
  for label in [chosen, "Wipe it for me"] { press(tab, label) }
  expect shown_tool(tab) == "Rag"
  for pass in 0..8 {
    if is_by_keys {
      stroke_by_keys(tab, ["left", "right"][pass % 2], 30)
      wait(200ms)
    } else {
      drag(tab, [(250.0, 462.0), (430.0, 462.0)])
    }

    expect shown_tool(tab) == "Rag"
  }

  tab.focus("Rag")
  look(tab)
  expect is_copper(color(tab, 320.0, 440.0))
}

test "a drag takes over from a sketch with the needle that's shown, and not with the scraper" {
  set_time_limit(32m)
  tab = with_blank_plate()
  for label in ["Scraper", "Sketch one for me"] { press(tab, label) }
  expect shown_tool(tab) == "Needle"
  drag(tab, [(300.0, 525.5), (400.0, 525.5)])
  look(tab)
  expect is_copper(color(tab, 350.0, 525.5)) and is_dark(color(tab, 350.0, 531.0))
  expect shown_tool(tab) == "Needle"
}

// Goes from a print to a stage, and presses the pointer down while the view is still gliding back.
// It's held for 2 s, and moved by one pixel.
fn hold_on_the_way_to(tab: BrowserTab, label: Str) {
  press(tab, "Print")
  wait(6s)
  tab.click(label)
  wait(500ms)
  (x, y) = pixel(tab, 300.0, 310.0)
  tab.point_at(css("#bench"), x, y)
  tab.pointer_down()
  wait(2s)
  tab.point_at(css("#bench"), x + 1.0, y)
  tab.pointer_up()
  tab.hover(css("h1"))
  wait(3s)
}

// How far apart the first and the last of some numbers are.
fn spread(numbers: [Int]) -> Int { (numbers.max() else 0) - (numbers.min() else 0) }

test "a tool that's all but still while the view glides back leaves no streak" {
  set_time_limit(48m)
  tab = with_gray_plate()
  wipe_clean(tab)
  press(tab, "Burnisher")
  before = pull(tab)
  hold_on_the_way_to(tab, "Wipe")
  after = pull(tab)
  var columns = List<Int>(), rows = List<Int>()
  for y in 0..after.height {
    for x in 0..after.width {
      if after.color_at(x, y) == before.color_at(x, y) { continue }
      columns.push(x / 2)
      rows.push(y / 2)
    }
  }

  expect spread(columns) < 30 and spread(rows) < 30

  hold_on_the_way_to(tab, "Draw")
  look(tab)
  scratched = List
    .filled_by(400 * 20, k => (200 + k % 400, 300 + k / 400))
    .filter(((x, y)) => is_copper(color(tab, F64(x), F64(y))))
  expect not scratched.is_empty() and spread(scratched.map(it => it.0)) < 4
}

test "scrolling the plate under a needle that's all but still scratches no line" {
  set_time_limit(32m)
  tab = with_blank_plate()
  tab.resize(820, 600)
  wait(200ms)
  (x, y) = pixel(tab, 300.0, 200.0)
  tab.point_at(css("#bench"), x, y)
  tab.pointer_down()
  top = tab.bounding_box(css("#bench")).y
  tab.scroll_by(css("#bench"), 0.0, 100.0)
  wait(500ms)
  expect tab.bounding_box(css("#bench")).y == top - 100.0
  tab.point_at(css("#bench"), x + 1.0, y + 100.0)
  tab.pointer_up()
  tab.hover(css("h1"))
  look(tab)
  expect List.filled_by(100, k => color(tab, 300.0, 210.0 + F64(k))).all(is_dark)
}
