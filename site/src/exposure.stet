// How much of a cell's metal the liquid touches. It can reach the face from above, where the cover
// is gone, or a wall from the side, where a neighbor has been bitten deeper. Walls are why a groove
// widens under its cover.
import ./copper { Contact, Copper, Spent, capacity, whole }
import ./resist { Resist }

// Liquid can't creep under a cover until a wall is this tall.
const lip = 900

// A wall that's this tall has as much area as a cell's face.
const cell_width = 7_680

// A bare bump that's this tall is eaten twice as fast as the floor around it.
const bump_height = 100

pub data Spot { resist: Resist, metal: Copper, spent_film: Spent }

pub data Neighbors { left: Spot, right: Spot, above: Spot, below: Spot }

pub fn Spot.is_wet(self) -> Bool { @resist.is_wet(@metal) }

pub fn contact(here: Spot, around: Neighbors, is_under_bubble: Bool) -> Contact {
  spec is_roofed = here.resist.opening == 0 and here.metal >= here.resist.bed
  spec has_open_wall = [around.left, around.right, around.above, around.below].any(other => {
    other.metal < here.metal
      and other.spent_film < capacity
      and (other.resist.opening > 0 or other.metal < other.resist.bed)
  })

  claim if is_under_bubble { result == 0 }
  claim if is_roofed and not has_open_wall { result == 0 }
  claim if here.resist.opening == whole and not is_under_bubble { result >= whole }

  if is_under_bubble { return 0 }
  across = max(wall(here, around.left), wall(here, around.right))
  down = max(wall(here, around.above), wall(here, around.below))

  // This is close to the length of (across, down), so that pits grow round.
  walls = max(across, down) + min(across, down) * 3 / 8
  face = here.resist.bare(here.metal)
  polish = if face == whole { bump(here, around) * whole / bump_height } else { 0 }
  min(face + polish + walls * whole / cell_width, 4 * whole)
}

// How far a cell stands above the average of the four beside it. The liquid gets at a bump from all
// sides, which keeps the floor of a hollow smooth. A rough one would hold ink.
fn bump(here: Spot, around: Neighbors) -> Copper {
  total = drop(here, around.left)
    + drop(here, around.right)
    + drop(here, around.above)
    + drop(here, around.below)
  max(total / 4, 0)
}

// A groove that has been sealed is no drop.
fn drop(here: Spot, other: Spot) -> i32 {
  if other.is_wet() { here.metal - other.metal } else { min(here.metal - other.metal, 0) }
}

// The height of this cell's metal that liquid in the other one can reach, counting only the share
// of that liquid that's fresh.
fn wall(here: Spot, other: Spot) -> Copper {
  claim if result > 0 {
    other.is_wet() and other.metal < here.metal and other.spent_film < capacity
  }

  claim if other.is_wet()
      and other.metal <= here.metal - 3_000
      and other.spent_film <= capacity / 2 {
    result >= 1_050
  }

  if not other.is_wet() { return 0 }
  max(here.metal - other.metal - lip, 0) * (capacity - other.spent_film) / capacity
}
