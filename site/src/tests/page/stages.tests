// What the bench, the loupe and the scales show as a plate is drawn on, bitten and wiped.
import test_tabs { css, role, wait }
import ../helpers/page { drag, hover, press, roll_on_ink, rub, with_blank_plate }
import ../helpers/screen { color, is_copper, is_dark, look, magnified, share_of }

with test_tabs

test "the needle bares copper under the pointer, and the brush covers it again" {
  set_time_limit(32m)
  tab = with_blank_plate()
  drag(tab, [(100.0, 100.5), (400.0, 100.5)])
  drag(tab, [(100.0, 300.5), (400.0, 300.5)])
  press(tab, "Stop out")
  expect tab.has_text(css(".advice"), "Cover what's deep enough")
  drag(tab, [(200.0, 60.0), (200.0, 140.0)])
  look(tab)
  expect is_copper(color(tab, 300.0, 100.5)) and is_copper(color(tab, 200.0, 300.5))
  expect is_dark(color(tab, 300.0, 110.0)) and is_dark(color(tab, 250.0, 200.5))

  varnish = color(tab, 200.0, 100.5)
  expect 70 < varnish.r < 150 and varnish.g < 60

  press(tab, "New plate")
  press(tab, "Throw it away")
  look(tab)
  expect is_dark(color(tab, 300.0, 100.5))
}

test "a dip fills the tray, raises bubbles and clouds the liquid, until the timer ends it" {
  set_time_limit(32m)
  tab = with_blank_plate()
  press(tab, "Scraper")
  drag(tab, [(200.0, 250.0), (500.0, 250.0), (500.0, 274.0), (200.0, 274.0)])
  press(tab, "6 s")
  expect tab.texts(css(".dips")) == ["No dips are finished yet."]
  tab.click("Dip it in the bath")
  wait(4800ms)
  look(tab)
  expect tab.texts(role(:timer)) == ["5.0 s"]

  tray = color(tab, -20.0, 270.0)
  expect tray.g > 170 and tray.g > tray.r + 20
  expect share_of(k => color(tab, 220.0 + k * 11.0, 292.0), it => it.b > it.r + 15) > 0.3
  expect is_dark(color(tab, 680.0, 30.0))

  // Copper has little blue in it, and a bubble's rim has a lot.
  bubbly = List.filled_by(150, k => color(tab, 300.0 + F64(k), 262.0)).count(it => it.b > 150)
  expect 0 < bubbly < 60

  wait(2s)
  look(tab)
  expect tab.texts(css(".dips")) == ["Dips so far: 6.0 s"]
  expect tab.is_visible("Dip it in the bath") and color(tab, -20.0, 270.0).g < 100
}

test "the roller blackens the plate, and the rag brings back copper where it's rubbed" {
  set_time_limit(32m)
  tab = with_blank_plate()
  expect tab.is_disabled("Print")
  roll_on_ink(tab)
  rub(tab, 150.0)
  look(tab)
  expect is_copper(color(tab, 200.0, 150.0)) and is_dark(color(tab, 500.0, 400.0))
  expect tab.is_enabled("Print")
}

test "the loupe follows the pointer, and its cut shows wax, a groove and then ink" {
  set_time_limit(32m)
  (above, in_wax, in_groove, in_metal) = (8.0, 35.3, 36.4, 45.0)
  tab = with_blank_plate()
  drag(tab, [(300.5, 100.0), (300.5, 200.0)])
  hover(tab, 290.5, 150.0)
  look(tab)
  expect is_copper(magnified(tab, 10.0, above)) and is_dark(magnified(tab, -10.0, above))
  expect is_dark(magnified(tab, -10.0, in_wax)) and not is_dark(magnified(tab, 10.0, in_wax))
  expect is_copper(magnified(tab, 10.0, in_groove))

  press(tab, "Bite")
  wait(4s)
  hover(tab, 290.5, 150.0)
  look(tab)
  liquid = magnified(tab, 10.0, in_groove)
  expect liquid.g > liquid.r + 20 and is_copper(magnified(tab, 10.0, in_metal))

  roll_on_ink(tab)
  rub(tab, 150.0)
  hover(tab, 290.5, 150.0)
  look(tab)
  expect is_dark(magnified(tab, 10.0, in_groove)) and not is_dark(magnified(tab, -10.0, in_wax))
}

test "the scales show copper moving into the bath, and the total staying the same" {
  set_time_limit(32m)
  tab = with_blank_plate()
  press(tab, "Scraper")
  drag(tab, [(0.0, 250.0), (720.0, 250.0)])
  expect tab.texts(css(".ledger dd")) == ["261.273 g", "0.000 g", "261.273 g"]

  press(tab, "Bite")
  wait(1800ms)
  press(tab, css(".next"))
  wait(1s)

  // 720 by 26 cells each lose about 20 of their 60,000 units in each of 60 steps.
  figures = tab.texts(css(".ledger dd"))
    .filter_map(text => text.replace(".", "").replace(" g", "").to_int())
  expect 220 < figures[1] < 280 and figures[0] == 261_273 - figures[1] and figures[2] == 261_273
}
