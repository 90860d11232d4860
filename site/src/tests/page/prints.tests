// Pulling prints, looking at them and saving them.
import test_tabs { becomes_true, css, role, wait }
import ../helpers/page { drag, press, roll_on_ink, rub, stage, with_blank_plate }
import ../helpers/saved_print { pull, save_print, saved_color, tone }
import ../helpers/screen {
  color, is_copper, is_dark, is_paper, look, outline, print_color, share_of,
}

with test_tabs

test "a bitten line prints dark on the other side, and a hollow prints pale" {
  set_time_limit(32m)
  tab = with_blank_plate()
  drag(tab, [(100.5, 100.0), (100.5, 200.0)])
  press(tab, "Scraper")
  drag(tab, [(250.0, 100.0), (250.0, 200.0)])
  press(tab, "Bite")
  wait(5s)
  roll_on_ink(tab)
  rub(tab, 150.0)
  press(tab, "Print")
  wait(11s)
  look(tab)
  expect share_of(k => print_color(tab, 619.5, 138.0 + k), it => it.r < 130) > 0.6
  expect share_of(k => print_color(tab, 100.5, 138.0 + k), is_paper) == 1.0
  expect share_of(k => print_color(tab, 470.0, 138.0 + k), it => it.r > 180) > 0.6
  expect share_of(k => print_color(tab, 482.0, 138.0 + k), it => it.r < 150) > 0.6
}

test "the paper is laid, rolled and peeled, and older prints can be looked at and saved" {
  set_time_limit(32m)
  tab = with_blank_plate()
  roll_on_ink(tab)
  press(tab, "Print")
  wait(1100ms)
  look(tab)
  steel = color(tab, 340.0, 270.0)
  expect is_paper(color(tab, 700.0, 270.0)) and steel.b > steel.r

  press(tab, "Wipe")
  rub(tab, 150.0)
  press(tab, "Print")
  wait(11s)
  look(tab)
  expect is_paper(print_color(tab, 360.0, 150.0)) and is_dark(print_color(tab, 360.0, 400.0))

  press(tab, "1 before")
  wait(3s)
  look(tab)
  expect is_dark(print_color(tab, 360.0, 150.0)) and is_paper(print_color(tab, -30.0, 150.0))

  tab.set_gpu_drawing(true)
  tab.click("Save this print")
  expect becomes_true(2s, () => tab.downloads().size == 1)
  tab.set_gpu_drawing(false)

  // A blank picture would be a small file.
  saved = tab.downloads()[0]
  expect saved.name == "etching.png"
    and saved.body[1..4] == "PNG".bytes
    and saved.body.size > 300_000

  press(tab, "Beside the plate")
  wait(3s)
  look(tab)
  expect is_copper(tab.color_at(css("#bench"), 190.0, 258.0))
  expect is_paper(tab.color_at(css("#bench"), 610.0, 258.0))
}

test "the saved picture is the print in view, the right way round" {
  set_time_limit(32m)
  tab = with_blank_plate()
  roll_on_ink(tab)

  // The plate's top left is wiped for the first print, and its bottom middle too for the second.
  drag(tab, List.filled_by(10, k => (40.0 + F64(k % 2) * 160.0, 100.0)))
  press(tab, "Print")
  press(tab, "Wipe")
  drag(tab, List.filled_by(10, k => (280.0 + F64(k % 2) * 160.0, 430.0)))
  press(tab, "Print")

  // The paper is still on the press, which mustn't be in the picture.
  newest = save_print(tab)
  expect (newest.width, newest.height) == (1_752, 1_392)
  expect outline((x, y) => saved_color(newest, x, y)) == ["##.", "#.#"]

  // It has the whole of the plate's ink, with paper all around.
  for (x, y) in [(3, 270), (717, 270), (240, 3), (480, 537)] {
    expect is_dark(saved_color(newest, x, y))
  }

  for (x, y) in [(-8, 270), (728, 270), (240, -8), (480, 548)] {
    expect is_paper(saved_color(newest, x, y))
  }

  press(tab, "1 before")
  wait(5s)
  look(tab)
  older = save_print(tab)
  expect outline((x, y) => print_color(tab, F64(x), F64(y))) == ["##.", "###"]
  expect outline((x, y) => saved_color(older, x, y)) == ["##.", "###"]

  press(tab, "Newest print")
  again = save_print(tab)
  expect outline((x, y) => saved_color(again, x, y)) == ["##.", "#.#"]
}

test "the oldest of six prints can be looked at and saved, and nothing is lost by it" {
  set_time_limit(32m)
  tab = with_blank_plate()
  roll_on_ink(tab)
  for k in 0..6 {
    drag(tab, [(60.0 + F64(k) * 120.0, 0.0), (60.0 + F64(k) * 120.0, 200.0)])
    press(tab, "Print")
    if k == 0 { _ = save_print(tab) }
    press(tab, if k < 5 { "Wipe" } else { "Draw" })
  }

  // The view has to glide back from the press before a place on the plate can be aimed at.
  wait(2s)
  drag(tab, [(100.0, 100.5), (400.0, 100.5)])
  press(tab, "Prints")
  drag(tab, [(100.0, 300.5), (400.0, 300.5)])
  press(tab, "5 before")
  wait(2s)
  _ = save_print(tab)
  expect tab.downloads()[1].body == tab.downloads()[0].body
  expect is_dark(print_color(tab, 300.0, 100.0)) and not is_dark(print_color(tab, 660.0, 100.0))
  drag(tab, [(100.0, 300.5), (400.0, 300.5)])
  press(tab, "Go back")
  look(tab)
  expect stage(tab) == "Draw" and tab.count(role(:dialog)) == 0
  expect is_copper(color(tab, 300.0, 100.5))
  expect List.filled_by(400, k => color(tab, 300.0, 110.0 + F64(k))).all(is_dark)

  press(tab, "Prints")
  expect tab.count(css(".prints button")) == 6
  press(tab, "Wipe")
  expect tab.is_visible("Take off the wax?")
}

test "Prints works whenever there's a print and no dip, on a phone and by the keyboard" {
  set_time_limit(32m)
  tab = with_blank_plate()
  tab.resize(320, 640)
  expect tab.is_disabled("Prints")
  for label in ["Wipe", "Print"] { press(tab, label) }
  expect tab.is_enabled("Prints")
  press(tab, "Bite")
  expect tab.is_disabled("Prints")
  for label in ["New plate", "Throw it away"] { press(tab, label) }

  for (way_back, key) in [("Go back", "enter"), ("Newest print", "escape")] {
    tab.press_in("Prints", "enter")
    wait(200ms)
    expect tab.is_focused("Newest print") and tab.is_visible("Save this print")
    expect not tab.overflows_horizontally(css("html"))
    expect tab.bounding_boxes(css("button")).all(box => box.x >= 0.0 and box.x + box.width <= 320.0)

    tab.press_in(way_back, key)
    wait(200ms)
    expect tab.is_focused("Prints") and tab.is_visible("Dip it in the bath")
  }
}

test "a print that's pulled while the roller is going is half blank, and the roller goes on after" {
  set_time_limit(32m)
  tab = with_blank_plate()
  tab.click("Wipe")
  wait(600ms)
  early = pull(tab)
  expect (tone(early, 20, 20, 680, 40) - 100.0).abs() < 1.0

  // Bare paper is paler than the print of a plate that's wiped clean.
  expect tone(early, 20, 480, 680, 40) < -1.0

  wait(2s)
  late = pull(tab)
  expect [20, 480].all(top => (tone(late, 20, top, 680, 40) - 100.0).abs() < 1.0)
}
