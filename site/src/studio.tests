// Helpers for the tests that open the page. A GPU in software is slow, so they keep its drawing off
// except when they look.
import test_tabs { BrowserTab, TestColor, becomes_true, css, open_blank_tab, role, wait }
import ./png { Png, read_png }

pub fn open_studio() -> BrowserTab {
  tab = open_blank_tab()
  tab.add_gpu()
  tab.resize(1128, 680)
  tab.set_frame_rate(10)
  tab.visit("/")
  tab.set_gpu_drawing(false)
  wait(200ms)
  tab
}

pub fn press(tab: BrowserTab, label: Str) {
  tab.click(label)
  wait(200ms)
}

pub fn with_blank_plate() -> BrowserTab {
  tab = open_studio()
  press(tab, "New plate")
  tab
}

pub fn look(tab: BrowserTab) {
  tab.set_gpu_drawing(true)
  wait(200ms)
  tab.set_gpu_drawing(false)
}

// The pixel that shows a place, when a view this large is centered on the plate or on a print.
pub fn pixel(tab: BrowserTab, x: F64, y: F64, view: (F64, F64) = (836.0, 656.0)) -> (F64, F64) {
  box = tab.bounding_box(css("#bench"))
  scale = min(box.width / view.0, box.height / view.1)
  (box.width / 2.0 + (x - 360.0) * scale, box.height / 2.0 + (y - 270.0) * scale)
}

pub fn hover(tab: BrowserTab, x: F64, y: F64) {
  (across, down) = pixel(tab, x, y)
  tab.point_at(css("#bench"), across, down)
}

pub fn drag(tab: BrowserTab, path: [(F64, F64)]) {
  for k, (x, y) in path {
    hover(tab, x, y)
    if k == 0 { tab.pointer_down() }
  }

  tab.pointer_up()
  tab.hover(css("h1"))
  wait(200ms)
}

pub fn color(tab: BrowserTab, x: F64, y: F64) -> TestColor {
  (across, down) = pixel(tab, x, y)
  tab.color_at(css("#bench"), across, down)
}

pub fn is_dark(it: TestColor) -> Bool { it.r < 80 and it.g < 70 and it.b < 70 }

pub fn is_copper(it: TestColor) -> Bool { it.r > 150 and it.r > it.g + 30 and it.g > it.b + 15 }

// The share of 24 colors that pass a test. `sample` is given the numbers from 0 to 23.
pub fn share_of(sample: fn(F64) -> TestColor, passes: fn(TestColor) -> Bool) -> F64 {
  F64(List.filled_by(24, k => sample(F64(k))).count(passes)) / 24.0
}

// The color at a place on the print that's in view, measured from the top left of its picture.
pub fn printed(tab: BrowserTab, x: F64, y: F64) -> TestColor {
  (across, down) = pixel(tab, x, y, view: (876.0, 696.0))
  tab.color_at(css("#bench"), across, down)
}

pub fn is_paper(it: TestColor) -> Bool { it.r > 205 and it.g > 195 and it.b > 170 }

// Rubs back and forth with the rag, until the plate is clean along one row.
pub fn rub(tab: BrowserTab, y: F64) { drag(tab, List.filled_by(10, k => (F64(k % 2) * 720.0, y))) }

// The color in the loupe, this many cells right of its middle. `down` counts from the loupe's top.
pub fn magnified(tab: BrowserTab, right: F64, down: F64) -> TestColor {
  scale = tab.bounding_box(css("#loupe")).width / 58.0
  tab.color_at(css("#loupe"), (29.0 + right) * scale, down * scale)
}

pub fn save_print(tab: BrowserTab) -> Png {
  earlier = tab.downloads().size
  tab.set_gpu_drawing(true)
  tab.click("Save this print")
  expect becomes_true(2s, () => tab.downloads().size == earlier + 1)
  tab.set_gpu_drawing(false)
  read_png(tab.downloads()[earlier].body)
}

// The color at a place on a saved print, which has two pixels to a cell and a border of 78 cells.
pub fn saved_color(picture: Png, x: Int, y: Int) -> TestColor {
  picture.color_at(2 * (x + 78), 2 * (y + 78))
}

// A rough picture of a print, as two rows of three places. Ink is "#", and bare paper is ".".
pub fn outline(sample: fn(Int, Int) -> TestColor) -> List<Text> {
  [100, 430].map(y => [120, 360, 600].map(x => symbol(sample(x, y))).join(""))
}

fn symbol(it: TestColor) -> Text {
  if is_dark(it) { "#" } else if is_paper(it) { "." } else { "?" }
}

// Holds down the space bar on the bench, and presses an arrow key, which moves six cells each time.
pub fn stroke_by_keys(tab: BrowserTab, arrow: Str, times: Int) {
  tab.focus(css("#bench"))
  tab.key_down("space")
  for _ in 0..times { tab.press(arrow) }
  tab.key_up("space")
}

// The page looks for the GPU every two seconds.
pub fn lose_gpu_for_a_while(tab: BrowserTab) {
  tab.lose_gpu(missing_for: 3s)
  wait(4500ms)
}

pub fn stage(tab: BrowserTab) -> Text { tab.texts(css("nav [aria-pressed=true]")).join("") }

pub fn ground(tab: BrowserTab) -> Text { tab.texts(css(".grounds [aria-pressed=true]")).join("") }

// Presses a button and says no to its question. Returns false if there was none.
pub fn is_asked(tab: BrowserTab, label: Str) -> Bool {
  press(tab, label)
  if tab.count(role(:dialog)) == 0 { return false }
  press(tab, "Cancel")
  true
}

// The colors along a row of the plate, from column 100 to column 399.
pub fn row_of_colors(tab: BrowserTab, y: F64) -> List<TestColor> {
  List.filled_by(100, k => color(tab, 100.0 + F64(k) * 3.0, y))
}

// The average color of a row, from column `left` for 48 cells.
pub fn average_color(tab: BrowserTab, left: F64, y: F64) -> TestColor {
  colors = List.filled_by(24, k => color(tab, left + F64(k) * 2.0, y))
  TestColor {
    r: u8(colors.sum(it => Int(it.r)) / 24),
    g: u8(colors.sum(it => Int(it.g)) / 24),
    b: u8(colors.sum(it => Int(it.b)) / 24),
    a: 255,
  }
}

// The most that two colors differ by in red, green or blue.
pub fn contrast(a: TestColor, b: TestColor) -> Int {
  max((Int(a.r) - b.r).abs(), max((Int(a.g) - b.g).abs(), (Int(a.b) - b.b).abs()))
}

// Goes to Wipe, and wipes the plate clean from about row 200 to row 340.
pub fn wipe_clean(tab: BrowserTab) {
  expect not is_asked(tab, "Wipe")
  wait(2s)
  press(tab, "Rag")
  for y in [230.0, 310.0] {
    drag(tab, List.filled_by(24, k => (F64(k % 2) * 760.0 - 20.0, y)))
  }
}

pub fn dip(tab: BrowserTab, seconds: Int) {
  for label in ["{seconds} s", "Bite"] { press(tab, label) }
  wait(1s * seconds + 300ms)
}

pub fn make_passes(tab: BrowserTab, count: Int) {
  press(tab, "Burnisher")
  drag(tab, List.filled_by(count + 1, k => (200.0 + F64(k % 2) * 320.0, 270.0)))
}

// Prints the ink as it is, and goes back to Wipe.
pub fn pull(tab: BrowserTab) -> Png {
  press(tab, "Print")
  picture = save_print(tab)
  press(tab, "Wipe")
  picture
}

// The average gray of some cells, by their place on the plate.
fn gray(picture: Png, left: Int, top: Int, width: Int, height: Int) -> F64 {
  colors = List.filled_by(4 * width * height, k => {
    picture.color_at(2 * (798 - left - width) + k % (2 * width), 2 * (78 + top) + k / (2 * width))
  })

  F64(colors.sum(it => Int(it.r) + it.g + it.b)) / F64(3 * colors.size)
}

// A level plate's print is this gray when it's wiped clean, and when it isn't wiped at all.
const clean = 223.0
const unwiped = 32.6

pub fn tone(picture: Png, left: Int, top: Int, width: Int, height: Int) -> F64 {
  (clean - gray(picture, left, top, width, height)) / (clean - unwiped) * 100.0
}
