// Double-clicks, whose first click often puts something else under the pointer.
import test_tabs { BrowserTab, becomes_true, css, wait }
import ../helpers/page { drag, hover, open_studio, press, roll_on_ink, stage, with_blank_plate }
import ../helpers/saved_print { save_print }
import ../helpers/screen { color, is_copper, is_dark, look }

with test_tabs

// Clicks the middle of a button, and then whatever is there after a while.
fn click_twice(tab: BrowserTab, target: Str, gap: Duration) {
  tab.hover(target)
  for pause in [gap, 700ms] {
    tab.pointer_down()
    tab.pointer_up()
    wait(pause)
  }
}

fn saved_prints(tab: BrowserTab) -> List<List<u8>> {
  press(tab, "Prints")
  ["Newest print", "1 before", "2 before", "3 before", "4 before", "5 before"].map(label => {
    press(tab, label)
    _ = save_print(tab)
    tab.downloads()[tab.downloads().size - 1].body
  })
}

test "a double-click on Go back pulls no print" {
  set_time_limit(32m)
  tab = with_blank_plate()
  roll_on_ink(tab)
  for k in 0..6 {
    drag(tab, [(60.0 + F64(k) * 120.0, 0.0), (60.0 + F64(k) * 120.0, 200.0)])
    for label in ["Print", "Wipe"] { press(tab, label) }
  }

  before = saved_prints(tab)
  click_twice(tab, "Go back", 150ms)
  expect stage(tab) == "Wipe" and Set.of(before).size == 6
  expect saved_prints(tab) == before
}

test "a double-click dips the plate or lifts it, and two slower clicks do both" {
  set_time_limit(32m)
  tab = with_blank_plate()
  drag(tab, [(100.0, 100.5), (400.0, 100.5)])
  press(tab, "3 s")
  click_twice(tab, "Dip it in the bath", 150ms)
  wait(3s)
  expect tab.texts(css(".dips")) == ["Dips so far: 3.0 s"]

  tab.click("Dip it in the bath")
  wait(1s)
  click_twice(tab, css(".next"), 150ms)
  expect stage(tab) == "Draw" and tab.texts(css(".dips")) == ["Dips so far: 3.0 s, 1.0 s"]

  click_twice(tab, "Dip it in the bath", 600ms)
  expect stage(tab) == "Draw" and tab.texts(css(".dips")) == ["Dips so far: 3.0 s, 1.0 s, 0.6 s"]
}

test "a finger's double-tap dips the plate, even if it slips by 15 pixels" {
  set_time_limit(32m)
  tab = with_blank_plate()
  press(tab, "3 s")
  for x in [100.0, 115.0] {
    tab.finger_down(css(".next"), x, 15.0)
    tab.finger_up()
    wait(150ms)
  }

  wait(3s)
  expect tab.texts(css(".dips")) == ["Dips so far: 3.0 s"]
}

test "two quick presses of Enter both count" {
  set_time_limit(32m)
  tab = with_blank_plate()
  for label in ["Bite", "Draw"] {
    tab.press_in(label, "enter")
    wait(200ms)
  }

  expect stage(tab) == "Draw" and tab.texts(css(".dips")) == ["Dips so far: 0.2 s"]
}

test "two quick clicks on the plate both count" {
  set_time_limit(32m)
  tab = with_blank_plate()
  press(tab, "Scraper")
  wait(1s)
  for x in [200.0, 205.0] {
    hover(tab, x, 200.0)
    tab.pointer_down()
    tab.pointer_up()
    wait(150ms)
  }

  tab.hover(css("h1"))
  look(tab)
  expect [189.0, 216.0].all(x => is_copper(color(tab, x, 200.0)))
  expect [185.0, 220.0].all(x => is_dark(color(tab, x, 200.0)))
}

// A way through every kind of button. The questions open over the plate, where a stray press would
// scratch it, and the next New plate would then ask too.
const tour: List<Text> = [
  "Take over", "Watch", "Sketch one for me", "Comb", "12 cells", "Fine rosin", "New plate",
  "Cancel", "New plate", "Throw it away", "New plate", "By eye", "Dip it in the bath", "Feather",
  "Draw", "Bite", "Wipe", "Wipe it for me", "Burnisher", "Pull a print", "Beside the plate",
  "Save this print", "Wipe", "Prints", "Newest print", "Go back", "Print", "Draw",
]

// What the page says after each button of the tour, and where the focus is.
fn seen_on_tour(second_click: Duration?) -> List<Text> {
  tab = open_studio()
  earlier = tab.downloads().size
  seen = tour.map(label => {
    if second_click is some(gap) {
      click_twice(tab, label, gap)
      wait(300ms - gap)
    } else {
      tab.click(label)
      wait(1s)
    }

    "{label}: {tab.screen()} {tab.texts(css("button:focus"))}"
  })

  expect becomes_true(2s, () => tab.downloads().size == earlier + 1)
  tab.close()
  seen
}

test "on any button, a double-click does just what one click does" {
  set_time_limit(48m)
  once = seen_on_tour(none)
  for gap in [100ms, 300ms] {
    for k, it in seen_on_tour(gap) { expect it == once[k] }
  }
}
