import test_tabs { BrowserTab, becomes_true, css, open_tab, role, wait }
import ./tests/helpers/page {
  begin_dip, dip, drag, hover, lose_gpu_for_a_while, open_studio, pixel, press, roll_on_ink, rub,
  stage, stroke_by_keys, with_blank_plate,
}
import ./tests/helpers/saved_print { save_print, saved_color }
import ./tests/helpers/screen {
  color, is_copper, is_dark, is_paper, look, magnified, outline, print_color, share_of,
}

with test_tabs

test "a browser with no GPU is told why there's no plate" {
  expect open_tab("/").texts(role(:alert)) == ["This page needs WebGPU."]
}

test "the needle bares copper under the pointer, and the brush covers it again" {
  set_time_limit(32m)
  tab = with_blank_plate()
  drag(tab, [(100.0, 100.5), (400.0, 100.5)])
  drag(tab, [(100.0, 300.5), (400.0, 300.5)])
  press(tab, "Stop out")
  expect tab.has_text(css(".advice"), "Cover what's deep enough")
  drag(tab, [(200.0, 60.0), (200.0, 140.0)])
  look(tab)
  expect is_copper(color(tab, 300.0, 100.5)) and is_copper(color(tab, 200.0, 300.5))
  expect is_dark(color(tab, 300.0, 110.0)) and is_dark(color(tab, 250.0, 200.5))

  varnish = color(tab, 200.0, 100.5)
  expect 70 < varnish.r < 150 and varnish.g < 60

  press(tab, "New plate")
  press(tab, "Throw it away")
  look(tab)
  expect is_dark(color(tab, 300.0, 100.5))
}

test "the roller blackens the plate, and the rag brings back copper where it's rubbed" {
  set_time_limit(32m)
  tab = with_blank_plate()
  expect tab.is_disabled("Print")
  roll_on_ink(tab)
  rub(tab, 150.0)
  look(tab)
  expect is_copper(color(tab, 200.0, 150.0)) and is_dark(color(tab, 500.0, 400.0))
  expect tab.is_enabled("Print")
}

test "the etcher sketches a picture, and steps aside when the person draws" {
  set_time_limit(32m)
  tab = open_studio()
  press(tab, "Sketch one for me")
  wait(1s)
  drag(tab, [(300.0, 525.5), (400.0, 525.5)])
  wait(9s)
  look(tab)
  expect is_copper(color(tab, 350.0, 525.5))
  expect share_of(k => color(tab, 500.0 + k * 7.0, 470.0 + k), is_dark) == 1.0

  press(tab, "Sketch one for me")
  press(tab, "Throw it away")
  wait(9s)
  look(tab)
  expect share_of(k => color(tab, 500.0 + k * 7.0, 470.0 + k), is_copper) > 0.1
}

test "a bitten line prints dark on the other side, and a hollow prints pale" {
  set_time_limit(32m)
  tab = with_blank_plate()
  drag(tab, [(100.5, 100.0), (100.5, 200.0)])
  press(tab, "Scraper")
  drag(tab, [(250.0, 100.0), (250.0, 200.0)])
  press(tab, "Bite")
  wait(5s)
  roll_on_ink(tab)
  rub(tab, 150.0)
  press(tab, "Print")
  wait(11s)
  look(tab)
  expect share_of(k => print_color(tab, 619.5, 138.0 + k), it => it.r < 130) > 0.6
  expect share_of(k => print_color(tab, 100.5, 138.0 + k), is_paper) == 1.0
  expect share_of(k => print_color(tab, 470.0, 138.0 + k), it => it.r > 180) > 0.6
  expect share_of(k => print_color(tab, 482.0, 138.0 + k), it => it.r < 150) > 0.6
}

test "the paper is laid, rolled and peeled, and older prints can be looked at and saved" {
  set_time_limit(32m)
  tab = with_blank_plate()
  roll_on_ink(tab)
  press(tab, "Print")
  wait(1100ms)
  look(tab)
  steel = color(tab, 340.0, 270.0)
  expect is_paper(color(tab, 700.0, 270.0)) and steel.b > steel.r

  press(tab, "Wipe")
  rub(tab, 150.0)
  press(tab, "Print")
  wait(11s)
  look(tab)
  expect is_paper(print_color(tab, 360.0, 150.0)) and is_dark(print_color(tab, 360.0, 400.0))

  press(tab, "1 before")
  wait(3s)
  look(tab)
  expect is_dark(print_color(tab, 360.0, 150.0)) and is_paper(print_color(tab, -30.0, 150.0))

  tab.set_gpu_drawing(true)
  tab.click("Save this print")
  expect becomes_true(2s, () => tab.downloads().size == 1)
  tab.set_gpu_drawing(false)

  // A blank picture would be a small file.
  saved = tab.downloads()[0]
  expect saved.name == "etching.png"
    and saved.body[1..4] == "PNG".bytes
    and saved.body.size > 300_000

  press(tab, "Beside the plate")
  wait(3s)
  look(tab)
  expect is_copper(tab.color_at(css("#bench"), 190.0, 258.0))
  expect is_paper(tab.color_at(css("#bench"), 610.0, 258.0))
}

test "the saved picture is the print in view, the right way round" {
  set_time_limit(32m)
  tab = with_blank_plate()
  roll_on_ink(tab)

  // The plate's top left is wiped for the first print, and its bottom middle too for the second.
  drag(tab, List.filled_by(10, k => (40.0 + F64(k % 2) * 160.0, 100.0)))
  press(tab, "Print")
  press(tab, "Wipe")
  drag(tab, List.filled_by(10, k => (280.0 + F64(k % 2) * 160.0, 430.0)))
  press(tab, "Print")

  // The paper is still on the press, which mustn't be in the picture.
  newest = save_print(tab)
  expect (newest.width, newest.height) == (1_752, 1_392)
  expect outline((x, y) => saved_color(newest, x, y)) == ["##.", "#.#"]

  // It has the whole of the plate's ink, with paper all around.
  for (x, y) in [(3, 270), (717, 270), (240, 3), (480, 537)] {
    expect is_dark(saved_color(newest, x, y))
  }

  for (x, y) in [(-8, 270), (728, 270), (240, -8), (480, 548)] {
    expect is_paper(saved_color(newest, x, y))
  }

  press(tab, "1 before")
  wait(5s)
  look(tab)
  older = save_print(tab)
  expect outline((x, y) => print_color(tab, F64(x), F64(y))) == ["##.", "###"]
  expect outline((x, y) => saved_color(older, x, y)) == ["##.", "###"]

  press(tab, "Newest print")
  again = save_print(tab)
  expect outline((x, y) => saved_color(again, x, y)) == ["##.", "#.#"]
}

test "a dip fills the tray, raises bubbles and clouds the liquid, until the timer ends it" {
  set_time_limit(32m)
  tab = with_blank_plate()
  press(tab, "Scraper")
  drag(tab, [(200.0, 250.0), (500.0, 250.0), (500.0, 274.0), (200.0, 274.0)])
  press(tab, "6 s")
  expect tab.texts(css(".dips")) == ["No dips are finished yet."]
  tab.click("Dip it in the bath")
  wait(4800ms)
  look(tab)
  expect tab.texts(role(:timer)) == ["5.0 s"]

  tray = color(tab, -20.0, 270.0)
  expect tray.g > 170 and tray.g > tray.r + 20
  expect share_of(k => color(tab, 220.0 + k * 11.0, 292.0), it => it.b > it.r + 15) > 0.3
  expect is_dark(color(tab, 680.0, 30.0))

  // Copper has little blue in it, and a bubble's rim has a lot.
  bubbly = List.filled_by(150, k => color(tab, 300.0 + F64(k), 262.0)).count(it => it.b > 150)
  expect 0 < bubbly < 60

  wait(2s)
  look(tab)
  expect tab.texts(css(".dips")) == ["Dips so far: 6.0 s"]
  expect tab.is_visible("Dip it in the bath") and color(tab, -20.0, 270.0).g < 100
}

test "the loupe follows the pointer, and its cut shows wax, a groove and then ink" {
  set_time_limit(32m)
  (above, in_wax, in_groove, in_metal) = (8.0, 35.3, 36.4, 45.0)
  tab = with_blank_plate()
  drag(tab, [(300.5, 100.0), (300.5, 200.0)])
  hover(tab, 290.5, 150.0)
  look(tab)
  expect is_copper(magnified(tab, 10.0, above)) and is_dark(magnified(tab, -10.0, above))
  expect is_dark(magnified(tab, -10.0, in_wax)) and not is_dark(magnified(tab, 10.0, in_wax))
  expect is_copper(magnified(tab, 10.0, in_groove))

  press(tab, "Bite")
  wait(4s)
  hover(tab, 290.5, 150.0)
  look(tab)
  liquid = magnified(tab, 10.0, in_groove)
  expect liquid.g > liquid.r + 20 and is_copper(magnified(tab, 10.0, in_metal))

  roll_on_ink(tab)
  rub(tab, 150.0)
  hover(tab, 290.5, 150.0)
  look(tab)
  expect is_dark(magnified(tab, 10.0, in_groove)) and not is_dark(magnified(tab, -10.0, in_wax))
}

test "the scales show copper moving into the bath, and the total staying the same" {
  set_time_limit(32m)
  tab = with_blank_plate()
  press(tab, "Scraper")
  drag(tab, [(0.0, 250.0), (720.0, 250.0)])
  expect tab.texts(css(".ledger dd")) == ["261.273 g", "0.000 g", "261.273 g"]

  press(tab, "Bite")
  wait(1800ms)
  press(tab, css(".next"))
  wait(1s)

  // 720 by 26 cells each lose about 20 of their 60,000 units in each of 60 steps.
  figures = tab.texts(css(".ledger dd"))
    .filter_map(text => text.replace(".", "").replace(" g", "").to_int())
  expect 220 < figures[1] < 280 and figures[0] == 261_273 - figures[1] and figures[2] == 261_273
}

test "the page starts again after its GPU is lost, without a plate that was thrown away" {
  set_time_limit(32m)
  tab = with_blank_plate()
  for label in ["Wipe", "New plate", "Throw it away"] { press(tab, label) }
  wait(2s)
  tab.lose_gpu()
  wait(8s)
  expect tab.count(css(".notice")) == 0 and tab.has_text(role(:status), "A needle")
  press(tab, "New plate")
  drag(tab, [(100.0, 100.5), (400.0, 100.5)])
  look(tab)
  expect is_copper(color(tab, 300.0, 100.5)) and tab.count(role(:alert)) == 0
}

test "the page opens on the etcher at work, who goes on to the bath and stops when asked" {
  set_time_limit(32m)
  tab = open_studio()
  look(tab)
  expect share_of(k => color(tab, 40.0 + k * 14.0, 340.0 + k * 3.0), is_copper) > 0.05
  expect tab.has_text(role(:status), "A needle scratches through the wax")

  expect becomes_true(10s, () => tab.has_text(role(:status), "A short dip"))
  wait(500ms)
  press(tab, "Take over")
  expect tab.count(role(:status)) == 0
  wait(6s)
  expect tab.texts(css(".dips")) == ["Dips so far: 3.0 s"]
  look(tab)
  expect share_of(k => color(tab, 40.0 + k * 14.0, 30.0), it => is_dark(it) or it.g > 45) == 1.0

  press(tab, "Watch")
  expect tab.has_text(role(:status), "A needle") and tab.has_text(css(".dips"), "No dips")
}

test "the chosen tool is shown at the pointer, until the pointer leaves" {
  set_time_limit(32m)
  tab = with_blank_plate()
  hover(tab, 200.0, 200.0)
  look(tab)
  expect color(tab, 295.0, 288.0).r > 110

  tab.hover(css("h1"))
  look(tab)
  expect is_dark(color(tab, 295.0, 288.0))

  roll_on_ink(tab)
  hover(tab, 200.0, 200.0)
  look(tab)
  expect color(tab, 192.0, 190.0).g > 100 and is_dark(color(tab, 295.0, 288.0))
}

test "the page fits a phone, and a finger draws while a second one is ignored" {
  set_time_limit(32m)
  tab = with_blank_plate()
  tab.resize(390, 800, pixel_ratio: 2.0)
  wait(200ms)
  expect not tab.overflows_horizontally(css("html"))

  press(tab, "Scraper")
  (from, to, other) = (pixel(tab, 100.0, 100.0), pixel(tab, 300.0, 100.0), pixel(tab, 100.0, 400.0))
  tab.finger_down(css("#bench"), from.0, from.1)
  tab.finger_down(css("#bench"), other.0, other.1, finger: 2)
  tab.finger_move(css("#bench"), to.0, to.1)
  tab.finger_up(finger: 2)
  tab.finger_up()
  look(tab)
  expect is_copper(color(tab, 200.0, 100.0))
  expect is_dark(color(tab, 100.0, 250.0)) and is_dark(color(tab, 100.0, 400.0))
}

test "a feather that's still held when the timer lifts the plate doesn't turn into a needle" {
  set_time_limit(32m)
  tab = with_blank_plate()
  begin_dip(tab, 3)
  hover(tab, 100.0, 100.5)
  tab.pointer_down()
  wait(4s)
  expect tab.is_visible("Dip it in the bath")
  hover(tab, 400.0, 100.5)
  tab.pointer_up()
  look(tab)
  expect is_dark(color(tab, 250.0, 100.5))
}

test "no single press of a button throws away the person's drawing" {
  set_time_limit(32m)
  tab = with_blank_plate()
  drag(tab, [(300.0, 530.5), (400.0, 530.5)])
  for label in ["Watch", "Sketch one for me", "New plate", "Wipe"] {
    press(tab, label)
    tab.press("escape")
    wait(2s)
    look(tab)
    expect is_copper(color(tab, 350.0, 530.5)) and is_dark(color(tab, 350.0, 520.0))
  }
}

test "the page only asks about what would really be lost" {
  set_time_limit(32m)
  tab = with_blank_plate()
  hover(tab, 300.0, 100.5)
  press(tab, "Watch")
  expect tab.count(role(:dialog)) == 0 and tab.is_visible("Take over")

  // Lines that have been bitten outlast the wax, and stopping them out adds none.
  drag(tab, [(300.0, 530.5), (400.0, 530.5)])
  press(tab, "Bite")
  press(tab, "Draw")
  press(tab, "Stop out")
  drag(tab, [(300.0, 530.5), (400.0, 530.5)])
  press(tab, "Wipe")
  expect tab.count(role(:dialog)) == 0 and tab.is_visible("Pull a print")

  press(tab, "New plate")
  expect tab.is_visible("Throw this plate away?")
  press(tab, "Cancel")
  expect tab.is_visible("Pull a print")

  // A second state's lines are at stake again, even after some of them are stopped out.
  press(tab, "Draw")
  press(tab, "Needle")
  drag(tab, [(300.0, 100.5), (400.0, 100.5)])
  press(tab, "Stop out")
  drag(tab, [(300.0, 100.5)])
  press(tab, "Wipe")
  expect tab.is_visible("Take off the wax?") and tab.is_visible("Dip it in the bath")
  press(tab, "Take it off")
  expect tab.is_visible("Pull a print")
}

test "the browser asks before a reload only if the person has a plate or a print to lose" {
  set_time_limit(32m)
  tab = with_blank_plate()
  tab.reload()
  wait(200ms)
  expect tab.browser_messages().is_empty()

  drag(tab, [(300.0, 530.5), (400.0, 530.5)])
  tab.reload()
  wait(200ms)
  expect tab.browser_messages() == ["Leave site?"]

  for label in ["Wipe", "Print", "New plate", "Throw it away"] { press(tab, label) }
  tab.reload()
  expect tab.browser_messages() == ["Leave site?", "Leave site?"]
}

// The loupe starts at (430, 462), where the first picture has its detail, and the keys go from
// there.
test "a person with only a keyboard can scratch a line" {
  set_time_limit(32m)
  tab = with_blank_plate()
  stroke_by_keys(tab, "left", 10)
  tab.focus("Needle")
  look(tab)
  expect is_copper(color(tab, 400.0, 462.5)) and is_dark(color(tab, 360.0, 462.5))
}

test "the keys take any tool, and the loupe, wherever a pointer can" {
  set_time_limit(32m)
  tab = with_blank_plate()
  for (tool, arrow) in [
    ("Scraper", "up"), ("Comb", "left"), ("Roulette", "up"), ("Needle", "right"),
  ] {
    tab.press_in(tool, "enter")
    stroke_by_keys(tab, arrow, 20)
  }

  // From (430.5, 222.5), two arrows draw a slant. The tool only marks while the space bar is down.
  for key in ["space", "right", "down"] { tab.key_down(key) }
  for _ in 0..9 { tab.key_repeat("down") }
  for key in ["space", "right", "down"] { tab.key_up(key) }
  for _ in 0..20 { tab.press("down") }

  // The loupe comes to rest ten cells from the scraper's edge, which is at 443.5.
  for _ in 0..7 { tab.press("left") }
  tab.press("shift+left")
  look(tab)
  expect is_copper(magnified(tab, -11.0, 8.0)) and is_dark(magnified(tab, -8.5, 8.0))

  // Leaving the bench lets go of the tool, even if the key is still down.
  tab.key_down("space")
  tab.focus("Stop out")
  tab.key_up("space")
  tab.focus(css("#bench"))
  for _ in 0..10 { tab.press("right") }
  tab.focus("Stop out")
  look(tab)
  expect is_copper(color(tab, 440.0, 400.0)) and is_copper(color(tab, 370.0, 334.5))
  expect 0.0 < share_of(k => color(tab, 310.5, 250.0 + k * 3.0), it => not is_dark(it)) < 0.9
  expect is_copper(color(tab, 370.0, 222.5)) and is_copper(color(tab, 466.5, 252.5))
  expect is_dark(color(tab, 496.5, 340.0)) and is_dark(color(tab, 480.0, 402.5))

  tab.press_in("Wipe", "enter")
  tab.press_in("Take it off", "enter")
  wait(2s)
  for arrow in ["left", "right", "left", "right", "left"] { stroke_by_keys(tab, arrow, 30) }
  tab.press_in("Roller", "enter")
  stroke_by_keys(tab, "right", 8)
  tab.focus("Roller")
  look(tab)
  expect is_dark(color(tab, 310.0, 402.0)) and is_copper(color(tab, 370.0, 402.0))
}

// The button's release is only reported once the pointer is where it was going anyway.
test "a context menu in mid-drag lifts the needle until the next press" {
  set_time_limit(32m)
  tab = with_blank_plate()
  hover(tab, 100.0, 100.5)
  tab.pointer_down()
  hover(tab, 200.0, 100.5)
  tab.fire_event(css("#bench"), "contextmenu")
  hover(tab, 500.5, 400.5)
  hover(tab, 500.5, 200.0)
  tab.pointer_up()
  drag(tab, [(100.0, 300.5), (200.0, 300.5)])
  look(tab)
  expect is_copper(color(tab, 150.0, 100.5)) and is_copper(color(tab, 150.0, 300.5))
  expect is_dark(color(tab, 350.5, 250.5)) and is_dark(color(tab, 500.5, 300.0))
}

test "whatever holds a tool down, nothing is marked between a context menu and the next press" {
  set_time_limit(32m)
  tab = with_blank_plate()
  press(tab, "Scraper")
  hover(tab, 100.0, 100.0)
  tab.focus(css("#bench"))
  is_mouse = each(true, false)
  if is_mouse { tab.pointer_down() } else { tab.key_down("space") }
  tab.key_down("down")
  tab.fire_event(css("#bench"), "contextmenu")

  // Both the keys and the pointer move on, and the arrow that was held no longer counts.
  for _ in 0..20 { tab.press("right") }
  if is_mouse { tab.key_down("space") } else { tab.key_repeat("space") }
  for _ in 0..10 { tab.press("right") }
  tab.key_up("space")
  hover(tab, 280.0, 400.0)
  look(tab)
  expect is_copper(color(tab, 100.0, 100.0)) and is_copper(color(tab, 260.0, 106.0))
  expect is_dark(color(tab, 160.0, 106.0)) and is_dark(color(tab, 280.0, 250.0))
}

test "choosing a time lets a sketch go on to its end, but takes over from Watch" {
  set_time_limit(32m)
  tab = open_studio()
  press(tab, "6 s")
  expect tab.is_visible("Watch") and tab.count(role(:status)) == 0

  // The second sketch is the shell, whose bottom right is drawn late.
  press(tab, "Sketch one for me")
  wait(400ms)
  press(tab, "Sketch one for me")
  wait(2s)
  press(tab, "20 s")
  look(tab)
  expect share_of(k => color(tab, 500.0 + k * 7.0, 470.0 + k), is_copper) == 0.0
  wait(7s)
  look(tab)
  expect share_of(k => color(tab, 500.0 + k * 7.0, 470.0 + k), is_copper) > 0.1
  expect tab.texts(css(".timer [aria-pressed=true]")) == ["20 s"]
}

test "the oldest of six prints can be looked at and saved, and nothing is lost by it" {
  set_time_limit(32m)
  tab = with_blank_plate()
  roll_on_ink(tab)
  for k in 0..6 {
    drag(tab, [(60.0 + F64(k) * 120.0, 0.0), (60.0 + F64(k) * 120.0, 200.0)])
    press(tab, "Print")
    if k == 0 { _ = save_print(tab) }
    press(tab, if k < 5 { "Wipe" } else { "Draw" })
  }

  // The view has to glide back from the press before a place on the plate can be aimed at.
  wait(2s)
  drag(tab, [(100.0, 100.5), (400.0, 100.5)])
  press(tab, "Prints")
  drag(tab, [(100.0, 300.5), (400.0, 300.5)])
  press(tab, "5 before")
  wait(2s)
  _ = save_print(tab)
  expect tab.downloads()[1].body == tab.downloads()[0].body
  expect is_dark(print_color(tab, 300.0, 100.0)) and not is_dark(print_color(tab, 660.0, 100.0))
  drag(tab, [(100.0, 300.5), (400.0, 300.5)])
  press(tab, "Go back")
  look(tab)
  expect stage(tab) == "Draw" and tab.count(role(:dialog)) == 0
  expect is_copper(color(tab, 300.0, 100.5))
  expect List.filled_by(400, k => color(tab, 300.0, 110.0 + F64(k))).all(is_dark)

  press(tab, "Prints")
  expect tab.count(css(".prints button")) == 6
  press(tab, "Wipe")
  expect tab.is_visible("Take off the wax?")
}

test "Prints works whenever there's a print and no dip, on a phone and by the keyboard" {
  set_time_limit(32m)
  tab = with_blank_plate()
  tab.resize(320, 640)
  expect tab.is_disabled("Prints")
  for label in ["Wipe", "Print"] { press(tab, label) }
  expect tab.is_enabled("Prints")
  press(tab, "Bite")
  expect tab.is_disabled("Prints")
  for label in ["New plate", "Throw it away"] { press(tab, label) }

  for (way_back, key) in [("Go back", "enter"), ("Newest print", "escape")] {
    tab.press_in("Prints", "enter")
    wait(200ms)
    expect tab.is_focused("Newest print") and tab.is_visible("Save this print")
    expect not tab.overflows_horizontally(css("html"))
    expect tab.bounding_boxes(css("button")).all(box => box.x >= 0.0 and box.x + box.width <= 320.0)

    tab.press_in(way_back, key)
    wait(200ms)
    expect tab.is_focused("Prints") and tab.is_visible("Dip it in the bath")
  }
}

test "a plate, its unbitten lines and its print are all there after a lost GPU" {
  set_time_limit(32m)
  tab = with_blank_plate()
  drag(tab, [(100.0, 100.5), (400.0, 100.5)])
  dip(tab, 3)
  roll_on_ink(tab)
  rub(tab, 100.0)
  press(tab, "Print")
  _ = save_print(tab)
  press(tab, "Draw")
  drag(tab, [(100.0, 300.5), (400.0, 300.5)])
  wait(3s)
  figures = tab.texts(css(".ledger dd"))
  expect figures[1] != "0.000 g"

  tab.lose_gpu()
  wait(3s)
  expect tab.has_text(role(:status), "Your work is waiting") and tab.count(role(:alert)) == 0
  wait(5s)
  expect tab.texts(role(:status)) == ["Your work was brought back."] and tab.is_visible("Watch")
  expect stage(tab) == "Draw" and tab.texts(css(".dips")) == ["Dips so far: 3.0 s"]
  expect tab.texts(css(".timer [aria-pressed=true]")) == ["3 s"]
  expect tab.texts(css(".ledger dd")) == figures
  look(tab)
  expect is_copper(color(tab, 200.0, 300.5)) and is_dark(color(tab, 200.0, 310.0))

  press(tab, "Prints")
  expect tab.count(role(:status)) == 0
  _ = save_print(tab)
  expect tab.downloads()[1].body == tab.downloads()[0].body
  press(tab, "Wipe")
  expect tab.is_visible("Take off the wax?")
}

test "a half-wiped plate prints the same after the GPU is lost twice" {
  set_time_limit(32m)
  tab = with_blank_plate()
  drag(tab, [(100.5, 100.0), (100.5, 400.0)])
  press(tab, "Bite")
  wait(1s)
  roll_on_ink(tab)
  rub(tab, 150.0)
  press(tab, "Print")
  _ = save_print(tab)
  press(tab, "Wipe")
  wait(3s)
  for _ in 0..2 { lose_gpu_for_a_while(tab) }
  expect stage(tab) == "Wipe"
  wait(2s)
  press(tab, "Print")
  _ = save_print(tab)
  expect tab.downloads()[1].body == tab.downloads()[0].body
}

test "a dip that's under way when the GPU is lost is undone, and its line is still unbitten" {
  set_time_limit(32m)
  tab = with_blank_plate()
  press(tab, "40 s")
  drag(tab, [(100.0, 100.5), (400.0, 100.5)])
  tab.click("Bite")
  wait(10s)
  lose_gpu_for_a_while(tab)
  expect stage(tab) == "Draw" and tab.texts(css(".dips")) == ["No dips are finished yet."]
  expect tab.texts(css(".ledger dd")) == ["261.273 g", "0.000 g", "261.273 g"]
  look(tab)
  expect is_copper(color(tab, 200.0, 100.5))
  press(tab, "Wipe")
  expect tab.is_visible("Take off the wax?")
}

// What the panel says of the plate and the prints.
fn account(tab: BrowserTab) -> List<Text> {
  [stage(tab), "{tab.is_enabled("Prints")}"]
    + tab.texts(css(".dips, .prints button, .timer [aria-pressed=true], .ledger dd"))
}

// A hidden tab gets no frames, and is the likeliest to lose its GPU.
test "at any stage, a plate that's left alone or hidden for two seconds outlasts the GPU" {
  set_time_limit(32m)
  (labels, is_hidden): (List<Text>, Bool) = each(
    (["By eye"], true),
    (["Bite", "Draw"], false),
    (["Bite", "Wipe", "Print", "Wipe", "Print"], false),
  )

  tab = with_blank_plate()
  press(tab, "Scraper")
  drag(tab, [(0.0, 250.0), (720.0, 250.0)])
  for label in labels { press(tab, label) }
  if is_hidden { tab.hide() }
  wait(2s)
  before = account(tab)
  lose_gpu_for_a_while(tab)
  tab.show()
  wait(1s)
  expect account(tab) == before and tab.is_visible("Watch")
  if stage(tab) == "Draw" {
    look(tab)
    expect is_copper(color(tab, 200.0, 250.0))
  }

  press(tab, "New plate")
  expect tab.is_visible("Throw this plate away?")
}

test "a print outlasts the GPU from the moment it's seen, and outlasts its plate too" {
  set_time_limit(32m)
  tab = with_blank_plate()
  press(tab, "Wipe")
  rub(tab, 150.0)
  tab.click("Print")
  expect becomes_true(1s, () => stage(tab) == "Print")
  lose_gpu_for_a_while(tab)
  _ = save_print(tab)

  // A yes that's given while the GPU is away still counts.
  press(tab, "New plate")
  tab.lose_gpu(missing_for: 3s)
  press(tab, "Throw it away")
  wait(5s)
  expect stage(tab) == "Draw"

  lose_gpu_for_a_while(tab)
  expect tab.texts(css(".notice")) == ["Your work was brought back."]
    and tab.is_visible("Take over")
  press(tab, "Prints")
  expect tab.count(css(".prints button")) == 1
  _ = save_print(tab)
  expect tab.downloads()[1].body == tab.downloads()[0].body
}

test "while the GPU is away, the browser asks before a reload, which keeps nothing" {
  set_time_limit(32m)
  tab = with_blank_plate()
  drag(tab, [(100.0, 100.5), (400.0, 100.5)])
  tab.lose_gpu(missing_for: 3s)
  press(tab, "New plate")
  wait(2s)
  expect tab.count(role(:dialog)) == 0 and tab.has_text(css(".notice"), "Your work is waiting")
  tab.reload()
  wait(200ms)
  expect tab.browser_messages() == ["Leave site?"] and tab.count(css(".notice")) == 0
}
