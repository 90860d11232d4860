// Helpers that open the page and work it. A GPU in software is slow, so they keep its drawing off.
import test_tabs { BrowserTab, css, open_blank_tab, role, wait }

pub fn open_studio() -> BrowserTab {
  tab = open_blank_tab()
  tab.add_gpu()
  tab.resize(1128, 680)
  tab.set_frame_rate(10)
  tab.visit("/")
  tab.set_gpu_drawing(false)
  wait(200ms)
  tab
}

pub fn with_blank_plate() -> BrowserTab {
  tab = open_studio()
  press(tab, "New plate")
  tab
}

pub fn with_gray_plate() -> BrowserTab {
  tab = with_blank_plate()
  press(tab, "Fine rosin")
  dip(tab, 10)
  tab
}

// The page looks for the GPU every two seconds.
pub fn lose_gpu_for_a_while(tab: BrowserTab) {
  tab.lose_gpu(missing_for: 3s)
  wait(4500ms)
}

// ## Buttons

pub fn press(tab: BrowserTab, label: Str) {
  tab.click(label)
  wait(200ms)
}

// Goes from control to control, as a person with only a keyboard does.
pub fn press_by_keys(tab: BrowserTab, label: Str) {
  for _ in 0..40 {
    if not tab.is_focused(label) { tab.press("tab") }
  }

  expect tab.is_focused(label)
  tab.press("enter")
  wait(200ms)
}

// Presses a button and says no to its question. Returns false if there was none.
pub fn is_asked(tab: BrowserTab, label: Str) -> Bool {
  press(tab, label)
  if tab.count(role(:dialog)) == 0 { return false }
  press(tab, "Cancel")
  true
}

pub fn stage(tab: BrowserTab) -> Text { tab.texts(css("nav [aria-pressed=true]")).join("") }

pub fn ground(tab: BrowserTab) -> Text { tab.texts(css(".grounds [aria-pressed=true]")).join("") }

pub fn shown_tool(tab: BrowserTab) -> Text { tab.texts(css(".tools [aria-pressed=true]")).join("") }

// ## Strokes, by their places on the plate

// The pixel that shows a place, when a view this large is centered on the plate or on a print.
pub fn pixel(tab: BrowserTab, x: F64, y: F64, view: (F64, F64) = (836.0, 656.0)) -> (F64, F64) {
  box = tab.bounding_box(css("#bench"))
  scale = min(box.width / view.0, box.height / view.1)
  (box.width / 2.0 + (x - 360.0) * scale, box.height / 2.0 + (y - 270.0) * scale)
}

pub fn hover(tab: BrowserTab, x: F64, y: F64) {
  (across, down) = pixel(tab, x, y)
  tab.point_at(css("#bench"), across, down)
}

pub fn drag(tab: BrowserTab, path: [(F64, F64)]) {
  for k, (x, y) in path {
    hover(tab, x, y)
    if k == 0 { tab.pointer_down() }
  }

  tab.pointer_up()
  tab.hover(css("h1"))
  wait(200ms)
}

// Holds down the space bar on the bench, and presses an arrow key, which moves six cells each time.
pub fn stroke_by_keys(tab: BrowserTab, arrow: Str, times: Int) {
  tab.focus(css("#bench"))
  tab.key_down("space")
  for _ in 0..times { tab.press(arrow) }
  tab.key_up("space")
}

// ## Dipping, wiping and burnishing

pub fn begin_dip(tab: BrowserTab, seconds: Int) {
  for label in ["{seconds} s", "Bite"] { press(tab, label) }
}

pub fn dip(tab: BrowserTab, seconds: Int) {
  begin_dip(tab, seconds)
  wait(1s * seconds + 300ms)
}

// Goes to Wipe, and waits for the roller.
pub fn roll_on_ink(tab: BrowserTab) {
  expect not is_asked(tab, "Wipe")
  wait(2s)
}

// Rubs back and forth with the rag, until the plate is clean along one row.
pub fn rub(tab: BrowserTab, y: F64) { drag(tab, List.filled_by(10, k => (F64(k % 2) * 720.0, y))) }

// Rubs for longer, which cleans a band that's about 60 cells wide.
pub fn rub_hard(tab: BrowserTab, y: F64) {
  drag(tab, List.filled_by(24, k => (F64(k % 2) * 760.0 - 20.0, y)))
}

// Goes to Wipe, and wipes the plate clean from about row 200 to row 340.
pub fn wipe_clean(tab: BrowserTab) {
  roll_on_ink(tab)
  press(tab, "Rag")
  for y in [230.0, 310.0] { rub_hard(tab, y) }
}

// Burnishes along row 270, back and forth between columns 200 and 520.
pub fn make_passes(tab: BrowserTab, count: Int) {
  press(tab, "Burnisher")
  drag(tab, List.filled_by(count + 1, k => (200.0 + F64(k % 2) * 320.0, 270.0)))
}
