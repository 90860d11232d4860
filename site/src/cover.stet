// What covers one cell of the plate, whether that's wax, rosin or stop-out, and what each tool does
// to it. Rosin has an opening wherever no grain has fallen.
import shading { Vec2, clamp, exp, saturate, vec2 }
import ./copper { Copper, Share, whole }
import ./resist { Resist, first_grip }
import ./strokes { Stroke, center_of, speck, to_share }

// How many times the middle of the roulette pricks a cell, on average, for each cell that it rolls.
// One pass then bares a quarter of the middle of its track.
const pricks_in_a_cell: F32 = 0.0165

// `resist` decides what's bitten, and `look` only changes what's seen.
pub data Cover { resist: Resist = Resist {}, look: Look = Look {} }

// `varnish` is how much of the cell has been stopped out, and `dust` is how much of it is rosin
// that no tool has cleared.
pub data Look { varnish: Share = 0, dust: Share = 0, old_work: OldWork = OldWork {} }

// What shows through a cover. `hold` is the ink that the metal under it would hold, and `is_line`
// says whether a tool drew that, where rosin might have pitted it.
pub data OldWork { hold: Copper = 0, is_line: Bool = false }

// A cell that has just been waxed.
pub fn Cover.waxed(metal: Copper) -> Cover { Cover { resist: Resist { bed: metal } } }

// A cell that has just been dusted with rosin.
pub fn Cover.dusted(metal: Copper, is_grain: Bool) -> Cover {
  Cover {
    resist: Resist {
      opening: if is_grain { 0 } else { whole },
      bed: metal,
      grip: if is_grain { first_grip } else { 0 },
    },
    look: Look { dust: whole },
  }
}

// Changes the cover in column x and row y, if the stroke touches it.
pub fn Cover.mark(edit self, x: Int, y: Int, stroke: Stroke, metal: Copper) {
  at = center_of(x, y)
  if stroke.tool == :brush {
    covered = coverage(stroke, at)
    @look.varnish = max(@look.varnish, to_share(covered))
    if covered >= 0.5 { @resist.seal(metal) }
    return
  }

  scratched = match stroke.tool {
    :comb => comb_coverage(stroke, at)
    :roulette => roulette_coverage(stroke, x, y)
    else => coverage(stroke, at)
  }

  @resist.opening = max(@resist.opening, to_share(scratched))
  @look.dust = min(@look.dust, whole - to_share(scratched))
}

// A cell on the edge of a stroke is partly covered, which keeps slanting lines smooth.
fn coverage(stroke: Stroke, at: Vec2) -> F32 {
  saturate(stroke.radius + 0.5 - stroke.distance_to(at))
}

// The comb is held at one angle, so its five lines crowd together as it's drawn along that slant.
fn comb_coverage(stroke: Stroke, at: Vec2) -> F32 {
  tooth = Stroke { ..stroke, radius: strokes.Tool.needle.radius }
  var most: F32 = 0
  for k in -2..=2 { most = max(most, coverage(tooth, at + vec2(4, -4) * F32(k))) }

  most
}

// The roulette pricks scattered holes, and more of them each time that it's rolled over a place.
fn roulette_coverage(stroke: Stroke, x: Int, y: Int) -> F32 {
  chance = 1 - exp(-pricks_in_a_cell * rolled_over(stroke, center_of(x, y)))
  if speck(x, y, stroke.number) < chance { 1 } else { 0 }
}

// How far a stroke rolls the wheel over a place, counting for less toward the wheel's edge. That's
// the integral along the path of 1 - (distance / radius)², so a pass comes to the same however it's
// cut into moves. Just putting the wheel down counts as one cell.
fn rolled_over(stroke: Stroke, at: Vec2) -> F32 {
  (offset, radius_squared) = (stroke.from - at, stroke.radius * stroke.radius)
  heading = (stroke.to - stroke.from).normalize()
    else return saturate(1 - offset.length_squared() / radius_squared)

  reach = max(radius_squared - heading.cross(offset).powi(2), 0).sqrt()
  from = clamp(heading.dot(offset), -reach, reach)
  to = clamp(heading.dot(offset) + stroke.length(), -reach, reach)
  (to - from) * (reach * reach - (from * from + from * to + to * to) / 3) / radius_squared
}
