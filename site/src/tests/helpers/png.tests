// Reads the kind of PNG that a canvas saves, so that a test can look at a saved print.
import gzip
import test_tabs { TestColor }

pub type Png { pub readonly width: Int, pub readonly height: Int, pixels: List<u8> }

// Only takes a picture with three bytes for each pixel, which isn't interlaced.
pub fn read_png(file: [u8]) -> Png {
  expect file[1..4] == "PNG".bytes and file[24..29] == [8, 2, 0, 0, 0]
  var packed = List<u8>(), at = 8
  while at < file.size {
    size = number_at(file, at)
    if file[at + 4..at + 8] == "IDAT".bytes { packed.extend(file[at + 8..at + 8 + size]) }
    at += size + 12
  }

  (width, height) = (number_at(file, 16), number_at(file, 20))
  Png { width, height, pixels: unfiltered(gzip.decompress(packed, format: :zlib), width * 3) }
}

pub fn Png.color_at(self, x: Int, y: Int) -> TestColor {
  at = (y * @width + x) * 3
  TestColor { r: @pixels[at], g: @pixels[at + 1], b: @pixels[at + 2], a: 255 }
}

pub fn Png.rows(self, top: Int, bottom: Int) -> [u8] {
  @pixels[top * @width * 3..bottom * @width * 3]
}

fn number_at(file: [u8], at: Int) -> Int { file.be32(at) else panic("the PNG is cut short") }

// Each row's first byte says how to guess the others, which are stored as the guesses' errors.
fn unfiltered(rows: [u8], stride: Int) -> List<u8> {
  var pixels = List<u8>()
  for row in rows.chunks(stride + 1) {
    for x in 0..stride {
      at = pixels.size
      left = if x >= 3 { Int(pixels[at - 3]) } else { 0 }
      above = if at >= stride { Int(pixels[at - stride]) } else { 0 }
      corner = if x >= 3 and at >= stride { Int(pixels[at - stride - 3]) } else { 0 }
      guess = match row[0] {
        0 => 0
        1 => left
        2 => above
        3 => (left + above) / 2
        4 => nearest_to(left + above - corner, left, above, corner)
        else => panic("a PNG has five filters")
      }

      pixels.push(row[x + 1] +% u8(guess))
    }
  }

  pixels
}

// The first wins a tie.
fn nearest_to(goal: Int, a: Int, b: Int, c: Int) -> Int {
  nearer = if (a - goal).abs() <= (b - goal).abs() { a } else { b }
  if (nearer - goal).abs() <= (c - goal).abs() { nearer } else { c }
}

test "rows are guessed from the left, from both sides, and from the nearest of three" {
  rows: List<u8> = [1, 9, 0, 0, 1, 0, 0, 3, 1, 0, 0, 2, 0, 0, 4, 250, 0, 0, 2, 0, 0]
  expect unfiltered(rows, 6) == [9, 0, 0, 10, 0, 0, 5, 0, 0, 9, 0, 0, 255, 0, 0, 1, 0, 0]
}
