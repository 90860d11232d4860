// The square of cells that one dab works on.

pub const side = 24
pub const patch_size = side * side

// ## Why adding a patch to a grid adds the patch's sum to the grid's

spec fn gain(patch: [Int], across: Int, down: Int) -> Int {
  if 0 <= across < side and 0 <= down < side { patch.get(down * side + across) else 0 } else { 0 }
}

// The patch's corner is in column `left` and row `top`. Any of it that hangs over an edge is zero.
spec fn is_added(
  before: [Int],
  after: [Int],
  width: Int,
  height: Int,
  patch: [Int],
  left: Int,
  top: Int,
) -> Bool {
  if width < 1 or height < 1 or before.size != width * height { return false }
  if after.size != before.size or patch.size != patch_size { return false }
  fits = every k, it in patch {
    it == 0 or (0 <= left + k % side < width and 0 <= top + k / side < height)
  }

  fits and every y in 0..height {
    every x in 0..width {
      after[y * width + x] == before[y * width + x] + gain(patch, x - left, y - top)
    }
  }
}

pub proof fn all_is_added(
  before: [Int],
  after: [Int],
  width: Int,
  height: Int,
  patch: [Int],
  left: Int,
  top: Int,
) {
  require is_added(before, after, width, height, patch, left, top)
  claim after.sum() == before.sum() + patch.sum()

  rows_are_added(before, after, width, height, patch, left, top, height)
}

proof fn rows_are_added(
  before: [Int],
  after: [Int],
  width: Int,
  height: Int,
  patch: [Int],
  left: Int,
  top: Int,
  rows: Int,
) {
  require is_added(before, after, width, height, patch, left, top) and 0 <= rows <= height
  claim after[..rows * width].sum()
    == before[..rows * width].sum() + patch[..(rows - top).clamp(0, side) * side].sum()

  if rows == 0 { return }
  y = rows - 1
  rows_are_added(before, after, width, height, patch, left, top, y)
  prove every x in 0..width {
    after[y * width + x] == before[y * width + x] + gain(patch, x - left, y - top)
  }

  row_is_added(
    before[y * width..rows * width],
    after[y * width..rows * width],
    patch[(y - top).clamp(0, side) * side..(rows - top).clamp(0, side) * side],
    left,
  )
}

proof fn row_is_added(before: [Int], after: [Int], gains: [Int], left: Int) {
  require after.size == before.size
  require every k, it in gains { it == 0 or 0 <= left + k < before.size }
  require every x in 0..before.size { after[x] == before[x] + (gains.get(x - left) else 0) }
  claim after.sum() == before.sum() + gains.sum()

  // Each start of the row has had just the gains that lie over it.
  prove every end in 0..=before.size {
    after[..end].sum() == before[..end].sum() + gains[..(end - left).clamp(0, gains.size)].sum()
  }
}
