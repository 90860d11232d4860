// What the page says and keeps when it has no GPU, or loses it.
import test_tabs { BrowserTab, becomes_true, css, open_tab, role, wait }
import ../helpers/page {
  dip, drag, lose_gpu_for_a_while, press, roll_on_ink, rub, stage, with_blank_plate,
}
import ../helpers/saved_print { save_print }
import ../helpers/screen { color, is_copper, is_dark, look }

with test_tabs

test "a browser with no GPU is told why there's no plate" {
  expect open_tab("/").texts(role(:alert)) == ["This page needs WebGPU."]
}

test "the page starts again after its GPU is lost, without a plate that was thrown away" {
  set_time_limit(32m)
  tab = with_blank_plate()
  for label in ["Wipe", "New plate", "Throw it away"] { press(tab, label) }
  wait(2s)
  tab.lose_gpu()
  wait(8s)
  expect tab.count(css(".notice")) == 0 and tab.has_text(role(:status), "A needle")
  press(tab, "New plate")
  drag(tab, [(100.0, 100.5), (400.0, 100.5)])
  look(tab)
  expect is_copper(color(tab, 300.0, 100.5)) and tab.count(role(:alert)) == 0
}

test "a plate, its unbitten lines and its print are all there after a lost GPU" {
  set_time_limit(32m)
  tab = with_blank_plate()
  drag(tab, [(100.0, 100.5), (400.0, 100.5)])
  dip(tab, 3)
  roll_on_ink(tab)
  rub(tab, 100.0)
  press(tab, "Print")
  _ = save_print(tab)
  press(tab, "Draw")
  drag(tab, [(100.0, 300.5), (400.0, 300.5)])
  wait(3s)
  figures = tab.texts(css(".ledger dd"))
  expect figures[1] != "0.000 g"

  tab.lose_gpu()
  wait(3s)
  expect tab.has_text(role(:status), "Your work is waiting") and tab.count(role(:alert)) == 0
  wait(5s)
  expect tab.texts(role(:status)) == ["Your work was brought back."] and tab.is_visible("Watch")
  expect stage(tab) == "Draw" and tab.texts(css(".dips")) == ["Dips so far: 3.0 s"]
  expect tab.texts(css(".timer [aria-pressed=true]")) == ["3 s"]
  expect tab.texts(css(".ledger dd")) == figures
  look(tab)
  expect is_copper(color(tab, 200.0, 300.5)) and is_dark(color(tab, 200.0, 310.0))

  press(tab, "Prints")
  expect tab.count(role(:status)) == 0
  _ = save_print(tab)
  expect tab.downloads()[1].body == tab.downloads()[0].body
  press(tab, "Wipe")
  expect tab.is_visible("Take off the wax?")
}

test "a half-wiped plate prints the same after the GPU is lost twice" {
  set_time_limit(32m)
  tab = with_blank_plate()
  drag(tab, [(100.5, 100.0), (100.5, 400.0)])
  press(tab, "Bite")
  wait(1s)
  roll_on_ink(tab)
  rub(tab, 150.0)
  press(tab, "Print")
  _ = save_print(tab)
  press(tab, "Wipe")
  wait(3s)
  for _ in 0..2 { lose_gpu_for_a_while(tab) }
  expect stage(tab) == "Wipe"
  wait(2s)
  press(tab, "Print")
  _ = save_print(tab)
  expect tab.downloads()[1].body == tab.downloads()[0].body
}

test "a dip that's under way when the GPU is lost is undone, and its line is still unbitten" {
  set_time_limit(32m)
  tab = with_blank_plate()
  press(tab, "40 s")
  drag(tab, [(100.0, 100.5), (400.0, 100.5)])
  tab.click("Bite")
  wait(10s)
  lose_gpu_for_a_while(tab)
  expect stage(tab) == "Draw" and tab.texts(css(".dips")) == ["No dips are finished yet."]
  expect tab.texts(css(".ledger dd")) == ["261.273 g", "0.000 g", "261.273 g"]
  look(tab)
  expect is_copper(color(tab, 200.0, 100.5))
  press(tab, "Wipe")
  expect tab.is_visible("Take off the wax?")
}

// What the panel says of the plate and the prints.
fn account(tab: BrowserTab) -> List<Text> {
  [stage(tab), "{tab.is_enabled("Prints")}"]
    + tab.texts(css(".dips, .prints button, .timer [aria-pressed=true], .ledger dd"))
}

// A hidden tab gets no frames, and is the likeliest to lose its GPU.
test "at any stage, a plate that's left alone or hidden for two seconds outlasts the GPU" {
  set_time_limit(32m)
  (labels, is_hidden): (List<Text>, Bool) = each(
    (["By eye"], true),
    (["Bite", "Draw"], false),
    (["Bite", "Wipe", "Print", "Wipe", "Print"], false),
  )

  tab = with_blank_plate()
  press(tab, "Scraper")
  drag(tab, [(0.0, 250.0), (720.0, 250.0)])
  for label in labels { press(tab, label) }
  if is_hidden { tab.hide() }
  wait(2s)
  before = account(tab)
  lose_gpu_for_a_while(tab)
  tab.show()
  wait(1s)
  expect account(tab) == before and tab.is_visible("Watch")
  if stage(tab) == "Draw" {
    look(tab)
    expect is_copper(color(tab, 200.0, 250.0))
  }

  press(tab, "New plate")
  expect tab.is_visible("Throw this plate away?")
}

test "a print outlasts the GPU from the moment it's seen, and outlasts its plate too" {
  set_time_limit(32m)
  tab = with_blank_plate()
  press(tab, "Wipe")
  rub(tab, 150.0)
  tab.click("Print")
  expect becomes_true(1s, () => stage(tab) == "Print")
  lose_gpu_for_a_while(tab)
  _ = save_print(tab)

  // A yes that's given while the GPU is away still counts.
  press(tab, "New plate")
  tab.lose_gpu(missing_for: 3s)
  press(tab, "Throw it away")
  wait(5s)
  expect stage(tab) == "Draw"

  lose_gpu_for_a_while(tab)
  expect tab.texts(css(".notice")) == ["Your work was brought back."]
    and tab.is_visible("Take over")
  press(tab, "Prints")
  expect tab.count(css(".prints button")) == 1
  _ = save_print(tab)
  expect tab.downloads()[1].body == tab.downloads()[0].body
}

test "while the GPU is away, the browser asks before a reload, which keeps nothing" {
  set_time_limit(32m)
  tab = with_blank_plate()
  drag(tab, [(100.0, 100.5), (400.0, 100.5)])
  tab.lose_gpu(missing_for: 3s)
  press(tab, "New plate")
  wait(2s)
  expect tab.count(role(:dialog)) == 0 and tab.has_text(css(".notice"), "Your work is waiting")
  tab.reload()
  wait(200ms)
  expect tab.browser_messages() == ["Leave site?"] and tab.count(css(".notice")) == 0
}
