// Bubbles of gas form where metal is being eaten. Each clings and swells, keeping the liquid off
// the spot under it, until it floats away or is brushed off.
import graphics { Extent, Grid }
import shading { Vec2, fract, vec2 }
import ./copper { Cell, Site, capacity, whole }
import ./current { Current }
import ./strokes { Stroke, speck }

// Each square of this many cells has room for one bubble. None grows to half of that in radius, so
// only the four nearest squares can cover a cell.
const spacing = 12
const largest_radius: F32 = 5.2

const chance_of_forming: F32 = 0.014
const steps_to_surface = 24

// A radius of 0.0 means that there's no bubble. `risen` goes from 0.0 to 1.0 once it has let go.
pub data Bubble { at: Vec2 = Vec2.zero(), radius: F32 = 0, risen: F32 = 0 }

pub type Bubbles { pub readonly squares: Grid<Bubble> }

pub fn Bubbles.new(width: Extent, height: Extent) -> Bubbles {
  Bubbles { squares: Grid.filled(width.ceil_div(spacing), height.ceil_div(spacing), Bubble {}) }
}

pub fn Bubble.is_clinging(self) -> Bool { @radius > 0 and @risen == 0 }

// Whether a bubble is sitting on the cell in column x and row y.
pub inline fn Bubbles.shield(self, x: Int, y: Int) -> Bool {
  at = strokes.center_of(x, y)
  (left, top) = ((x + spacing / 2) / spacing - 1, (y + spacing / 2) / spacing - 1)
  var is_shielded = false
  for k in 0..4 {
    bubble = @squares.at(left + k % 2, top + k / 2)
    if bubble.is_clinging() and (at - bubble.at).length() < bubble.radius { is_shielded = true }
  }

  is_shielded
}

pub fn Bubbles.step(edit self, cells: Grid<Cell>, sites: Grid<Site>, current: Current, seed: u32) {
  @squares.update((column, row, edit bubble) => {
    if bubble.is_clinging() {
      bubble.swell()
    } else if bubble.radius > 0 {
      bubble.rise(current.velocity_at(bubble.at))
    } else {
      place = vec2(
        F32(column) + speck(column, row, seed *% 3),
        F32(row) + speck(column, row, seed *% 3 +% 1),
      ) * spacing
      (x, y) = (place.x.to_int_clamped(0, 16_384), place.y.to_int_clamped(0, 16_384))
      if speck(column, row, seed *% 3 +% 2)
          < chance_of_forming * fizz(cells.at(x, y), sites.at(x, y)) {
        bubble = Bubble { at: place, radius: 0.5 }
      }
    }
  })
}

// How hard a cell is being bitten, from 0.0 to 1.0. No bubble forms in a hollow under a cover.
fn fizz(cell: Cell, site: Site) -> F32 {
  if site.mouth == 0 or cell.metal == 0 { return 0 }
  F32(min(site.contact, whole)) / whole * F32(capacity - cell.spent_film) / capacity
}

// Its place doubles as a random number, so that bubbles let go at different sizes.
fn Bubble.swell(edit self) {
  @radius += 0.05 / (@radius + 1)
  if @radius > 2 + (largest_radius - 2) * fract(@at.x * 7 + @at.y * 13).powi(3) { @let_go() }
}

fn Bubble.let_go(edit self) { @risen = 1.0 / steps_to_surface }

fn Bubble.rise(edit self, velocity: Vec2) {
  @at += velocity * 4
  @risen += 1.0 / steps_to_surface
  if @risen >= 1 { self = Bubble {} }
}

pub fn Bubbles.brush_off(edit self, stroke: Stroke) {
  @squares.update((_, _, edit bubble) => {
    if bubble.is_clinging() and stroke.distance_to(bubble.at) < stroke.radius { bubble.let_go() }
  })
}
