// A waxed plate and the bath that it's bitten in, as grids that stay on the GPU.
import graphics { Extent, Grid }
import shading { vec2 }
import ./bubbles { Bubbles }
import ./copper { Cell, Share, Site, all_copper, thickness, whole }
import ./current { Current }
import ./exposure { Neighbors, Spot }
import ./strokes { Stroke, center_of, speck, to_share }
import ./wax { Wax }

// How freely a bare cell's film mixes with a still bath. A current rinses it faster.
const still_mouth: F32 = 0.06

// Where there's no room under the wax, the film lies on top of it and slowly becomes as spent as
// the bath. Otherwise each cell that was undercut would bring a store of fresh liquid with it.
const dry_mouth = 4

// The share of their baths that two cells swap when nothing is flowing.
const diffusion: F32 = 0.012

// Trading with cells that are several apart lets the bath flow faster than one cell in each step.
// The distance varies so that it leaves no pattern.
const reaches: [Reach; 5] = [3, 1, 5, 2, 7]

type Reach = Int where 1 <= it <= 7

pub type Plate {
  pub readonly cells: Grid<Cell>,
  pub readonly wax: Grid<Wax>,
  pub readonly bubbles: Bubbles,
  current: Current,
  spare_cells: Grid<Cell>,
  sites: Grid<Site>,
  steps: Size = 0,
}
  claim is_same_size(@wax, @cells)
    and is_same_size(@spare_cells, @cells)
    and is_same_size(@sites, @cells)

  // No copper is made or lost. A type's own claim can't read a Buffer, so it's said of each method.
  claim every method { copper_in(@cells) == copper_in(old @cells) }
  claim every method { is_same_size(@cells, old @cells) }

  // Only the bath moves any.
  claim every method except [soak] { identical(@cells, old @cells) }

pub spec fn is_same_size<A: Plain, B: Plain>(a: Grid<A>, b: Grid<B>) -> Bool {
  a.width == b.width and a.height == b.height
}

pub spec fn copper_in(cells: Grid<Cell>) -> Int { cells.cells.items().sum(all_copper) }

// The copper in the plate and the bath adds up to the original amount.
pub spec fn adds_up(cells: Grid<Cell>) -> Bool {
  copper_in(cells) == cells.width * cells.height * thickness
}

// Liquid is traded along the rows in one step, and down the columns in the next.
data Turn { is_down: Bool, reach: Reach }

pub fn Plate.new(width: Extent, height: Extent) -> Plate {
  claim result.cells.width == width and result.cells.height == height and adds_up(result.cells)

  Plate {
    cells: Grid.filled(width, height, Cell {}),
    wax: Grid.filled(width, height, Wax {}),
    bubbles: Bubbles(width, height),
    current: Current(width, height),
    spare_cells: Grid.filled(width, height, Cell {}),
    sites: Grid.filled(width, height, Site {}),
  }
}

pub fn Plate.mark(edit self, marks: [Stroke]) {
  strokes.apply(edit @wax, marks, (x, y, stroke, edit wax) => {
    wax.mark(x, y, stroke, @cells.at(x, y).metal)
  })
}

// Covers the whole plate with new wax. The grooves that it already has are safe under it.
pub fn Plate.lay_ground(edit self) {
  @wax.update((x, y, edit wax) => { wax = Wax { bed: @cells.at(x, y).metal } })
}

// Draws a feather through the bath.
pub fn Plate.stir(edit self, stroke: Stroke) {
  @current.stir(stroke)
  @bubbles.brush_off(stroke)
}

// Takes the plate out of the bath, which bursts its bubbles.
pub fn Plate.lift(edit self) { @bubbles = Bubbles(@cells.width, @cells.height) }

// Leaves the plate in the bath for one step.
pub fn Plate.soak(edit self) {
  turn = Turn { is_down: @steps % 2 == 1, reach: reaches[@steps / 2 % reaches.size] }
  @steps += 1
  @current.step()
  @sites.update((x, y, edit site) => {
    site = survey(@cells, @wax, @bubbles, @current, x, y, turn)
  })

  gap = if turn.is_down { @cells.width } else { 1 }
  @spare_cells.cells.edit_items((edit next) => {
    copper.trade(@cells.cells.items(), @sites.cells.items(), gap, gap * turn.reach, edit next)
    copper.bite(edit next, @sites.cells.items())
  })

  swap(edit @cells, edit @spare_cells)
  @bubbles.step(@cells, @sites, @current, u32.wrap(@steps))
}

fn survey(
  cells: Grid<Cell>,
  wax: Grid<Wax>,
  bubbles: Bubbles,
  current: Current,
  x: Int,
  y: Int,
  turn: Turn,
) -> Site {
  here = spot_at(cells, wax, x, y)
  around = Neighbors {
    left: spot_at(cells, wax, x - 1, y),
    right: spot_at(cells, wax, x + 1, y),
    above: spot_at(cells, wax, x, y - 1),
    below: spot_at(cells, wax, x, y + 1),
  }

  is_shielded = bubbles.shield(x, y)
  partner = if turn.is_down { around.below } else { around.right }
  way = if turn.is_down { vec2(0, 1) } else { vec2(1, 0) }
  velocity = current.velocity_at(center_of(x, y) + way * (F32(turn.reach) / 2))
  rinsing = to_share(still_mouth + velocity.length() * 0.5)

  // Nothing is traded through the sides of the tray.
  room = if turn.is_down { cells.height - 1 - y } else { cells.width - 1 - x }
  Site {
    contact: exposure.contact(here, around, is_shielded) * softness(x, y) / whole,
    mouth: if is_shielded {
      0
    } else if here.is_wet() {
      here.wax.bare(here.metal) * rinsing / whole
    } else {
      dry_mouth
    },
    is_joined: room > 0 and here.is_wet() and partner.is_wet(),
    sent: if room < turn.reach { 0 } else { to_share(diffusion + max(velocity.dot(way), 0)) },
    returned: if room < turn.reach { 0 } else { to_share(diffusion + max(-velocity.dot(way), 0)) },
  }
}

inline fn spot_at(cells: Grid<Cell>, wax: Grid<Wax>, x: Int, y: Int) -> Spot {
  Spot { wax: wax.at(x, y), metal: cells.at(x, y).metal, spent_film: cells.at(x, y).spent_film }
}

// Some grains of the metal give way sooner than others, which roughens the floor of a hollow.
fn softness(x: Int, y: Int) -> Share { to_share(0.8 + 0.2 * speck(x, y, 1)) }
