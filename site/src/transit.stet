// Why trading loses nothing: whatever one cell sends, the cell that's `gap` further on receives.

// What the cell at `k` gains, if each cell sends what `sent` lists for it.
spec fn gain(sent: [Int], gap: Int, k: Int) -> Int {
  (sent.get(k - gap) else 0) - (sent.get(k) else 0)
}

// What the cells before `end` have sent to cells that aren't before it.
spec fn in_transit(sent: [Int], gap: Int, end: Int) -> Int {
  if gap < 0 or end < 0 or end > sent.size { return 0 }
  sent[..end].sum() - sent[..max(end - gap, 0)].sum()
}

// Two rounds of sending leave the total as it was, if neither sends anything off the end.
pub proof fn all_arrives(
  before: [Int],
  after: [Int],
  near: [Int],
  near_gap: Int,
  far: [Int],
  far_gap: Int,
) {
  require after.size == before.size and near.size == before.size and far.size == before.size
  require near_gap > 0 and far_gap > 0
  require every k in max(near.size - near_gap, 0)..near.size { near[k] == 0 }
  require every k in max(far.size - far_gap, 0)..far.size { far[k] == 0 }
  require every k in 0..before.size {
    after[k] == before[k] + gain(near, near_gap, k) + gain(far, far_gap, k)
  }

  claim after.sum() == before.sum()

  prove every end in 0..=before.size {
    after[..end].sum() + in_transit(near, near_gap, end) + in_transit(far, far_gap, end)
      == before[..end].sum()
  }
}
