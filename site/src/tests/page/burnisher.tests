// The burnisher, as the person meets it on the page.
import test_tabs { BrowserTab, css, wait }
import ../helpers/page {
  dip, drag, hover, is_asked, lose_gpu_for_a_while, make_passes, open_studio, press, press_by_keys,
  roll_on_ink, stage, stroke_by_keys, wipe_clean, with_blank_plate, with_gray_plate,
}
import ../helpers/png { Png }
import ../helpers/saved_print { pull, save_print, tone }
import ../helpers/screen { color, expect_to_fit, is_copper, is_dark, look, magnified }

with test_tabs

fn middle(picture: Png) -> F64 { tone(picture, 260, 266, 200, 8) }

// Whether two prints are exactly alike from 26 cells above and below the path. The rag rides on the
// track's metal from 12 cells outside it.
fn differ_only_by_track(a: Png, b: Png) -> Bool {
  (top, bottom) = (2 * (78 + 244), 2 * (78 + 296))
  a.rows(0, top) == b.rows(0, top) and a.rows(bottom, a.height) == b.rows(bottom, b.height)
}

test "only Wipe offers the burnisher, which has its own advice and shows its reach" {
  set_time_limit(32m)
  tab = with_blank_plate()
  for label in ["Draw", "Bite"] {
    press(tab, label)
    expect not tab.texts(css(".tools button")).has("Burnisher")
  }

  roll_on_ink(tab)
  expect tab.texts(css(".tools button")) == ["Rag", "Roller", "Burnisher"]
  press(tab, "Burnisher")
  expect tab.has_text(css(".advice"), "Rub the metal smooth")

  // With no pointer, the ring is around the loupe's place.
  look(tab)
  expect [-0.5, 0.0, 0.5].any(it => color(tab, 418.0 + it, 462.0).b > 150)
  hover(tab, 200.0, 200.0)
  look(tab)
  expect [-0.5, 0.0, 0.5].any(it => color(tab, 188.0 + it, 200.0).b > 150)
  expect [184.0, 192.0].all(x => is_dark(color(tab, x, 200.0)))
  expect is_dark(color(tab, 418.0, 462.0)) and color(tab, 295.0, 288.0).r > 110
}

test "a stroke can begin and end off the plate, and rubs the ink off all the way across" {
  set_time_limit(32m)
  tab = with_blank_plate()
  roll_on_ink(tab)
  press(tab, "Burnisher")
  drag(tab, [(-48.0, -36.0), (768.0, 576.0)])
  look(tab)
  expect [8.0, 200.0, 712.0].all(x => is_copper(color(tab, x, x * 0.75)))
  expect is_dark(color(tab, 200.0, 170.0)) and is_dark(color(tab, 712.0, 8.0))
}

test "twenty passes leave no mark on a new plate" {
  set_time_limit(32m)
  tab = with_blank_plate()
  wipe_clean(tab)
  before = pull(tab)
  make_passes(tab, 20)
  _ = pull(tab)
  expect tab.downloads()[1].body == tab.downloads()[0].body
  expect middle(before).abs() < 1.0 and (tone(before, 260, 466, 200, 8) - 100.0).abs() < 1.0
}

test "a line is rubbed out where the burnisher crosses it, and the loupe's cut shows it" {
  set_time_limit(32m)
  in_groove = 36.7
  tab = with_blank_plate()
  drag(tab, [(360.5, 100.0), (360.5, 440.0)])
  dip(tab, 6)
  wipe_clean(tab)
  before = pull(tab)
  hover(tab, 350.5, 270.0)
  look(tab)
  expect is_dark(magnified(tab, 10.0, in_groove)) and tone(before, 359, 266, 3, 8) > 40.0

  make_passes(tab, 20)
  hover(tab, 350.5, 270.0)
  look(tab)
  expect is_copper(magnified(tab, 10.0, in_groove))
  after = pull(tab)
  expect tone(after, 359, 266, 3, 8) <= 10.0 and differ_only_by_track(before, after)
}

test "a gray is polished to white in steps, stays so, and can be bitten again" {
  set_time_limit(48m)
  tab = with_gray_plate()
  wipe_clean(tab)
  first = pull(tab)
  figures = tab.texts(css(".ledger dd"))
  var tones: List<F64> = [middle(first)]
  for count in [1, 2, 17] {
    make_passes(tab, count)
    if count == 17 {
      wait(3s)
      lose_gpu_for_a_while(tab)
    }

    picture = pull(tab)
    tones.push(middle(picture))
    expect differ_only_by_track(first, picture)
  }

  expect 60.0 < tones[0] < 76.0 and 30.0 <= tones[1] <= tones[0] - 8.0
  expect tones[2] <= tones[1] - 8.0 and tones[3] <= 10.0
  expect tab.texts(css(".ledger dd")) == figures and figures[2] == "261.273 g"

  for label in ["Prints", "3 before"] { press(tab, label) }
  _ = save_print(tab)
  expect tab.downloads()[4].body == tab.downloads()[0].body

  expect not is_asked(tab, "Draw") and stage(tab) == "Draw"
  wipe_clean(tab)
  expect middle(pull(tab)) <= 10.0

  for label in ["Draw", "Needle"] { press(tab, label) }
  drag(tab, [(200.0, 270.5), (520.0, 270.5)])
  dip(tab, 20)
  wipe_clean(tab)
  expect tone(pull(tab), 260, 270, 200, 1) >= 95.0
}

// The tones of the rows from 220 to 320.
fn row_tones(picture: Png) -> List<F64> {
  List.filled_by(101, k => tone(picture, 260, 220 + k, 200, 1))
}

fn pull_with_new_ink(tab: BrowserTab) -> Png {
  press(tab, "Draw")
  wipe_clean(tab)
  pull(tab)
}

test "a deep line shows at once what's left of it, and goes for good with wider rubbing" {
  set_time_limit(48m)
  tab = with_blank_plate()
  drag(tab, [(220.0, 270.0), (500.0, 270.0)])
  dip(tab, 40)
  wipe_clean(tab)
  first = row_tones(pull(tab))
  make_passes(tab, 20)
  at_once = row_tones(pull(tab))
  again = row_tones(pull_with_new_ink(tab))
  expect first[50] > 95.0 and first.count(it => it <= 3.0) > 85
  for k in 0..first.size {
    expect (first[k] > 3.0 or again[k] <= 15.0) and (again[k] - at_once[k]).abs() <= 15.0
  }

  press(tab, "Burnisher")
  for _ in 0..20 {
    for row in 246..=294 by 8 { drag(tab, [(200.0, F64(row)), (520.0, F64(row))]) }
  }

  expect row_tones(pull_with_new_ink(tab)).all(it => it <= 15.0)
}

// The loupe starts at (430, 462), and the keys go from there.
test "a pale streak can be rubbed into a gray on a phone, by the keyboard alone" {
  set_time_limit(32m)
  tab = open_studio()
  tab.resize(320, 640)
  for label in ["New plate", "Fine rosin", "10 s", "Dip it in the bath"] {
    press_by_keys(tab, label)
  }

  wait(10300ms)
  press_by_keys(tab, "Wipe")
  wait(2s)
  for pass in 0..8 { stroke_by_keys(tab, ["left", "right"][pass % 2], 30) }
  press_by_keys(tab, "Burnisher")
  expect_to_fit(tab, 320)
  for pass in 0..8 { stroke_by_keys(tab, ["left", "right"][pass % 2], 30) }
  press_by_keys(tab, "Pull a print")
  expect_to_fit(tab, 320)
  picture = save_print(tab)
  expect tone(picture, 300, 458, 80, 8) <= 10.0 and tone(picture, 300, 436, 80, 8) >= 60.0
}
