// Helpers that read what the page shows. Its drawing is off until `look` is called.
import test_tabs { BrowserTab, TestColor, css, wait }
import ./page { pixel }

// ## Reading colors

pub fn look(tab: BrowserTab) {
  tab.set_gpu_drawing(true)
  wait(200ms)
  tab.set_gpu_drawing(false)
}

pub fn color(tab: BrowserTab, x: F64, y: F64) -> TestColor {
  (across, down) = pixel(tab, x, y)
  tab.color_at(css("#bench"), across, down)
}

// The color at a place on the print that's in view, measured from the top left of its picture.
pub fn print_color(tab: BrowserTab, x: F64, y: F64) -> TestColor {
  (across, down) = pixel(tab, x, y, view: (876.0, 696.0))
  tab.color_at(css("#bench"), across, down)
}

// The color in the loupe, this many cells right of its middle. `down` counts from the loupe's top.
pub fn magnified(tab: BrowserTab, right: F64, down: F64) -> TestColor {
  scale = tab.bounding_box(css("#loupe")).width / 58.0
  tab.color_at(css("#loupe"), (29.0 + right) * scale, down * scale)
}

// The colors along a row of the plate, from column 100 to column 399.
pub fn row_of_colors(tab: BrowserTab, y: F64) -> List<TestColor> {
  List.filled_by(100, k => color(tab, 100.0 + F64(k) * 3.0, y))
}

// The average color of a row, from column `left` for 48 cells.
pub fn average_color(tab: BrowserTab, left: F64, y: F64) -> TestColor {
  colors = List.filled_by(24, k => color(tab, left + F64(k) * 2.0, y))
  TestColor {
    r: u8(colors.sum(it => Int(it.r)) / 24),
    g: u8(colors.sum(it => Int(it.g)) / 24),
    b: u8(colors.sum(it => Int(it.b)) / 24),
    a: 255,
  }
}

// ## Judging them

pub fn is_dark(it: TestColor) -> Bool { it.r < 80 and it.g < 70 and it.b < 70 }

pub fn is_copper(it: TestColor) -> Bool { it.r > 150 and it.r > it.g + 30 and it.g > it.b + 15 }

pub fn is_paper(it: TestColor) -> Bool { it.r > 205 and it.g > 195 and it.b > 170 }

// The share of 24 colors that pass a test. `sample` is given the numbers from 0 to 23.
pub fn share_of(sample: fn(F64) -> TestColor, passes: fn(TestColor) -> Bool) -> F64 {
  F64(List.filled_by(24, k => sample(F64(k))).count(passes)) / 24.0
}

// The most that two colors differ by in red, green or blue.
pub fn contrast(a: TestColor, b: TestColor) -> Int {
  max((Int(a.r) - b.r).abs(), max((Int(a.g) - b.g).abs(), (Int(a.b) - b.b).abs()))
}

// A rough picture of a print, as two rows of three places. Ink is "#", and bare paper is ".".
pub fn outline(sample: fn(Int, Int) -> TestColor) -> List<Text> {
  [100, 430].map(y => [120, 360, 600].map(x => symbol(sample(x, y))).join(""))
}

fn symbol(it: TestColor) -> Text {
  if is_dark(it) { "#" } else if is_paper(it) { "." } else { "?" }
}

// ## The layout

// The buttons that are less than 3 pixels from another. The stages are one group, so they may be.
fn crowded_buttons(tab: BrowserTab) -> Int {
  boxes = tab.bounding_boxes(css("button:not(nav button), nav"))
  boxes.count(
    a => boxes.count(b => {
      a.x < b.x + b.width + 3.0
        and b.x < a.x + a.width + 3.0
        and a.y < b.y + b.height + 3.0
        and b.y < a.y + a.height + 3.0
    }) > 1
  )
}

pub fn expect_to_fit(tab: BrowserTab, width: Int) {
  expect not tab.overflows_horizontally(css("html, button")) and crowded_buttons(tab) == 0
  expect tab.bounding_boxes(css("button"))
    .all(box => box.x >= 0.0 and box.x + box.width <= F64(width))
  rows = tab.bounding_boxes(css("header .row button")).map(box => box.y)
  expect rows.size == 4 and rows.all(y => y == rows[0])
}
