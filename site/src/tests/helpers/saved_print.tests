// Helpers that save a print from the page, and read its picture.
import test_tabs { BrowserTab, TestColor, becomes_true }
import ./page { press }
import ./png { Png, read_png }

pub fn save_print(tab: BrowserTab) -> Png {
  earlier = tab.downloads().size
  tab.set_gpu_drawing(true)
  tab.click("Save this print")
  expect becomes_true(2s, () => tab.downloads().size == earlier + 1)
  tab.set_gpu_drawing(false)
  read_png(tab.downloads()[earlier].body)
}

// Prints the ink as it is, and goes back to Wipe.
pub fn pull(tab: BrowserTab) -> Png {
  press(tab, "Print")
  picture = save_print(tab)
  press(tab, "Wipe")
  picture
}

// The color at a place on a saved print, which has two pixels to a cell and a border of 78 cells.
pub fn saved_color(picture: Png, x: Int, y: Int) -> TestColor {
  picture.color_at(2 * (x + 78), 2 * (y + 78))
}

// The average gray of some cells, by their place on the plate.
pub fn gray(picture: Png, left: Int, top: Int, width: Int, height: Int) -> F64 {
  colors = List.filled_by(4 * width * height, k => {
    picture.color_at(2 * (798 - left - width) + k % (2 * width), 2 * (78 + top) + k / (2 * width))
  })

  F64(colors.sum(it => Int(it.r) + it.g + it.b)) / F64(3 * colors.size)
}

// A level plate's print is this gray when it's wiped clean, and when it isn't wiped at all.
const clean = 223.0
const unwiped = 32.6

// From 0 for a clean plate to 100 for an unwiped one.
pub fn tone(picture: Png, left: Int, top: Int, width: Int, height: Int) -> F64 {
  (clean - gray(picture, left, top, width, height)) / (clean - unwiped) * 100.0
}
