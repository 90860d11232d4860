// Why a dab's gains keep all the copper, and leave no mark on level metal.
import graphics { Grid }
import ../copper { Cell, Copper, all_copper, copper_in }
import ../grids { is_same_size }
import ./dab { Dab }
import ./gains { Gains, gain_at, plan }
import ./leeway { Leeway }
import ./patch { patch_size, side }
import ./promises { has_same_metal, is_level_at }

// Each cell has had its gain, and nothing else of it has changed.
pub spec fn has_gained(now: Grid<Cell>, before: Grid<Cell>, dab: Dab, gains: Gains) -> Bool {
  is_same_size(now, before) and every y in 0..now.height {
    every x in 0..now.width {
      (cell, was) = (now.at(x, y), before.at(x, y))
      cell == Cell { ..was, metal: cell.metal }
        and cell.metal == was.metal + gain_at(gains, dab, x, y)
    }
  }
}

pub proof fn keeps_copper(now: Grid<Cell>, before: Grid<Cell>, dab: Dab, leeways: [Leeway]) {
  require leeways.size == patch_size and has_gained(now, before, dab, plan(before, dab, leeways))
  claim copper_in(now) == copper_in(before)

  planned = plan(before, dab, leeways)[..].map(gain => Int(gain))
  prove every k in 0..patch_size {
    (x, y) = (dab.left() + k % side, dab.top() + k / side)
    planned[k] == 0 or (0 <= x < now.width and 0 <= y < now.height)
  }

  patch.all_is_added(
    before.cells.items().map(all_copper),
    now.cells.items().map(all_copper),
    now.width,
    now.height,
    planned,
    dab.left(),
    dab.top(),
  )
}

pub proof fn spares_level_metal(now: Grid<Cell>, before: Grid<Cell>, dab: Dab, leeways: [Leeway]) {
  require leeways.size == patch_size and has_gained(now, before, dab, plan(before, dab, leeways))
  claim every metal: Copper {
    if is_level_at(before, dab, metal) { has_same_metal(now, before) }
  }

  // On level metal no cell would gain, or none would lose, and the gains add up to zero.
  planned = plan(before, dab, leeways)[..].map(gain => Int(gain))
  prove planned.sum() == 0
  prove every metal: Copper {
    if is_level_at(before, dab, metal) { planned.all(it => it >= 0) or planned.all(it => it <= 0) }
  }

  prove if planned.all(it => it >= 0) or planned.all(it => it <= 0) { planned.all(it => it == 0) }
}
