// The part of a cell's cover that decides what's bitten. It's all that the bath is shown.
import ./copper { Copper, Share, whole }

// Any cover can roof over a hollow that's this deep. Over a deeper one it crumbles away.
const strongest_roof = 4_500
const units_to_crumble_a_share = 8

// A grain of rosin can roof a deeper hollow, until the bath has loosened its grip. That goes by
// time. If it went by depth alone, no grain that lasted 40 s in fresh liquid would ever crumble on
// a plate that's dusted all over, which spends its bath first.
pub const first_grip = 32_000
const grip_lost_in_a_step = 20

pub type Grip = i32 where 0 <= it <= first_grip

// `opening` is how much of the cell has been scratched bare, and `bed` is how much metal it had
// when it was last covered.
pub data Resist { opening: Share = 0, bed: Copper = copper.thickness, grip: Grip = 0 }

pub fn Resist.loosen(edit self) { @grip = max(@grip - grip_lost_in_a_step, 0) }

// How far the metal has been eaten away from under the cover.
pub fn Resist.hollow(self, metal: Copper) -> Copper { max(@bed - metal, 0) }

// How much of the cell has no cover over it, whether that was scratched or has crumbled.
pub fn Resist.bare(self, metal: Copper) -> Share {
  crumbled = (@hollow(metal) - strongest_roof - @grip) / units_to_crumble_a_share
  max(@opening, min(crumbled, whole))
}

// Whether there's room for liquid against this cell's metal.
pub fn Resist.is_wet(self, metal: Copper) -> Bool { @opening > 0 or metal < @bed }

// Stop-out fills a groove to its floor, so no liquid gets in again until it's scratched or
// undercut.
pub fn Resist.seal(edit self, metal: Copper) {
  claim not @is_wet(metal) and @bare(metal) == 0

  (@opening, @bed, @grip) = (0, metal, 0)
}
