// What covers one cell of the plate, whether that's wax, rosin or stop-out, and what each tool does
// to it. Rosin has an opening wherever no grain has fallen.
import shading { Vec2, clamp, exp, saturate, vec2 }
import ./copper { Copper, Share, whole }
import ./strokes { Stroke, center_of, speck, to_share }

// Any cover can roof over a hollow that's this deep. Over a deeper one it crumbles away.
const strongest_roof = 4_500
const units_to_crumble_a_share = 8

// A grain of rosin can roof a deeper hollow, until the bath has loosened its grip. That goes by
// time. If it went by depth alone, no grain that lasted 40 s in fresh liquid would ever crumble on
// a plate that's dusted all over, which spends its bath first.
const first_grip = 32_000
const grip_lost_in_a_step = 20

// How many times the middle of the roulette pricks a cell, on average, for each cell that it rolls.
// One pass then bares a quarter of the middle of its track.
const pricks_in_a_cell: F32 = 0.0165

pub type Grip = i32 where 0 <= it <= first_grip

// `opening` is how much of the cell has been scratched bare, and `bed` is how much metal it had
// when it was last covered. The last four only change how it looks. `dust` is how much of the cell
// is rosin that no tool has cleared, `covered_hold` is the ink that the work under the cover would
// hold there, and `is_line` says whether a tool drew that work, where rosin might have pitted it.
pub data Cover {
  opening: Share = 0,
  bed: Copper = copper.thickness,
  grip: Grip = 0,
  varnish: Share = 0,
  dust: Share = 0,
  covered_hold: Copper = 0,
  is_line: Bool = false,
}

// A cell that has just been dusted with rosin.
pub fn Cover.dusted(metal: Copper, is_grain: Bool) -> Cover {
  Cover {
    opening: if is_grain { 0 } else { whole },
    bed: metal,
    grip: if is_grain { first_grip } else { 0 },
    dust: whole,
  }
}

pub fn Cover.loosen(edit self) { @grip = max(@grip - grip_lost_in_a_step, 0) }

// How far the metal has been eaten away from under the cover.
pub fn Cover.hollow(self, metal: Copper) -> Copper { max(@bed - metal, 0) }

// Whether the cell has been bitten since it was covered, other than between grains of rosin.
pub fn Cover.has_new_line(self, metal: Copper) -> Bool { metal < @bed and @dust <= whole / 2 }

// How much of the cell has no cover over it, whether that was scratched or has crumbled.
pub fn Cover.bare(self, metal: Copper) -> Share {
  crumbled = (@hollow(metal) - strongest_roof - @grip) / units_to_crumble_a_share
  max(@opening, min(crumbled, whole))
}

// Whether there's room for liquid against this cell's metal.
pub fn Cover.is_wet(self, metal: Copper) -> Bool { @opening > 0 or metal < @bed }

// Stop-out fills a groove to its floor, so no liquid gets in again until it's scratched or
// undercut.
pub fn Cover.seal(edit self, metal: Copper) {
  claim not @is_wet(metal) and @bare(metal) == 0

  (@opening, @bed, @grip) = (0, metal, 0)
}

// Changes the cover in column x and row y, if the stroke touches it.
pub fn Cover.mark(edit self, x: Int, y: Int, stroke: Stroke, metal: Copper) {
  at = center_of(x, y)
  if stroke.tool == :brush {
    covered = coverage(stroke, at)
    @varnish = max(@varnish, to_share(covered))
    if covered >= 0.5 { @seal(metal) }
    return
  }

  scratched = match stroke.tool {
    :comb => comb_coverage(stroke, at)
    :roulette => roulette_coverage(stroke, x, y)
    else => coverage(stroke, at)
  }

  @opening = max(@opening, to_share(scratched))
  @dust = min(@dust, whole - to_share(scratched))
}

// A cell on the edge of a stroke is partly covered, which keeps slanting lines smooth.
fn coverage(stroke: Stroke, at: Vec2) -> F32 {
  saturate(stroke.radius + 0.5 - stroke.distance_to(at))
}

// The comb is held at one angle, so its five lines crowd together as it's drawn along that slant.
fn comb_coverage(stroke: Stroke, at: Vec2) -> F32 {
  tooth = Stroke { ..stroke, radius: strokes.Tool.needle.radius }
  var most: F32 = 0
  for k in -2..=2 { most = max(most, coverage(tooth, at + vec2(4, -4) * F32(k))) }

  most
}

// The roulette pricks scattered holes, and more of them each time that it's rolled over a place.
fn roulette_coverage(stroke: Stroke, x: Int, y: Int) -> F32 {
  chance = 1 - exp(-pricks_in_a_cell * rolled_over(stroke, center_of(x, y)))
  if speck(x, y, stroke.number) < chance { 1 } else { 0 }
}

// How far a stroke rolls the wheel over a place, counting for less toward the wheel's edge. That's
// the integral along the path of 1 - (distance / radius)², so a pass comes to the same however it's
// cut into moves. Just putting the wheel down counts as one cell.
fn rolled_over(stroke: Stroke, at: Vec2) -> F32 {
  (offset, radius_squared) = (stroke.from - at, stroke.radius * stroke.radius)
  heading = (stroke.to - stroke.from).normalize()
    else return saturate(1 - offset.length_squared() / radius_squared)

  reach = max(radius_squared - heading.cross(offset).powi(2), 0).sqrt()
  from = clamp(heading.dot(offset), -reach, reach)
  to = clamp(heading.dot(offset) + stroke.length(), -reach, reach)
  (to - from) * (reach * reach - (from * from + from * to + to * to) / 3) / radius_squared
}
