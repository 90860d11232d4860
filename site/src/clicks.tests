// Double-clicks, whose first click often puts something else under the pointer.
import test_tabs { BrowserTab, css, wait }
import ./studio { drag, press, save_print, stage, with_blank_plate }

with test_tabs

// Clicks the middle of a button, and then whatever is there after a while.
fn click_twice(tab: BrowserTab, target: Str, gap: Duration) {
  tab.hover(target)
  for pause in [gap, 700ms] {
    tab.pointer_down()
    tab.pointer_up()
    wait(pause)
  }
}

fn saved_prints(tab: BrowserTab) -> List<List<u8>> {
  press(tab, "Prints")
  ["Newest print", "1 before", "2 before", "3 before", "4 before", "5 before"].map(label => {
    press(tab, label)
    _ = save_print(tab)
    tab.downloads()[tab.downloads().size - 1].body
  })
}

test "a double-click on Go back pulls no print" {
  set_time_limit(32m)
  tab = with_blank_plate()
  press(tab, "Wipe")
  wait(2s)
  for k in 0..6 {
    drag(tab, [(60.0 + F64(k) * 120.0, 0.0), (60.0 + F64(k) * 120.0, 200.0)])
    for label in ["Print", "Wipe"] { press(tab, label) }
  }

  before = saved_prints(tab)
  click_twice(tab, "Go back", 150ms)
  expect stage(tab) == "Wipe" and Set.of(before).size == 6
  expect saved_prints(tab) == before
}

test "a double-click dips the plate or lifts it, and two slower clicks do both" {
  set_time_limit(32m)
  tab = with_blank_plate()
  drag(tab, [(100.0, 100.5), (400.0, 100.5)])
  press(tab, "3 s")
  click_twice(tab, "Dip it in the bath", 150ms)
  wait(3s)
  expect tab.texts(css(".dips")) == ["Dips so far: 3.0 s"]

  tab.click("Dip it in the bath")
  wait(1s)
  click_twice(tab, css(".next"), 150ms)
  expect stage(tab) == "Draw" and tab.texts(css(".dips")) == ["Dips so far: 3.0 s, 1.0 s"]

  click_twice(tab, "Dip it in the bath", 600ms)
  expect stage(tab) == "Draw" and tab.texts(css(".dips")) == ["Dips so far: 3.0 s, 1.0 s, 0.6 s"]
}
