// A covered plate and the bath that it's bitten in, as grids that stay on the GPU.
import graphics { Extent, Grid }
import shading { vec2 }
import ./bubbles { Bubbles }
import ./burnisher/dab { Dab }
import ./burnisher/leveling
import ./copper { Cell, Copper, Share, Site, adds_up, copper_in, whole }
import ./current { Current }
import ./exposure { Neighbors, Spot }
import ./grids { is_same_size }
import ./ground { Ground, Laid }
import ./rag
import ./resist { Resist }
import ./show_through
import ./strokes { Stroke, center_of, speck, to_share }
import ./touch { cross_at }
import ./cover { Cover }

// How freely a bare cell's film mixes with a still bath. A current rinses it faster.
const still_mouth: F32 = 0.06

// Where there's no room under the cover, the film lies on top of it and slowly becomes as spent as
// the bath. Otherwise each cell that was undercut would bring a store of fresh liquid with it.
const dry_mouth = 4

// The Share of their baths that two cells swap when nothing is flowing.
const diffusion = 3

// Trading with cells that are several apart lets the bath flow faster than one cell in each step.
// The distance varies so that it leaves no pattern.
const reaches: [Reach; 5] = [3, 1, 5, 2, 7]

type Reach = Int where 1 <= it <= 7

pub type Plate {
  pub readonly cells: Grid<Cell>,
  pub readonly covers: Grid<Cover>,
  pub readonly laid: Laid = Laid {},
  pub readonly bubbles: Bubbles,
  current: Current,
  spare_cells: Grid<Cell>,
  conditions: Grid<Conditions>,
  sites: Grid<Site>,
  steps: Size = 0,
  strokes_made: u32 = 0,
}
  claim is_same_size(@covers, @cells)
    and is_same_size(@spare_cells, @cells)
    and is_same_size(@conditions, @cells)
    and is_same_size(@sites, @cells)

  // No copper is made or lost. A type's own claim can't read a Buffer, so it's said of each method.
  claim every method { copper_in(@cells) == copper_in(old @cells) }
  claim every method { is_same_size(@cells, old @cells) }

  // Only the bath and the burnisher move any.
  claim every method except [soak, burnish] { identical(@cells, old @cells) }

// Liquid is traded along the rows in one step, and down the columns in the next.
data Turn { is_down: Bool, reach: Reach }

type Softness = i32 where whole * 4 / 5 <= it <= whole

// What the bubbles, the current and the metal's grain come to at one cell. They're worked out in
// floats, and `survey` keeps its claims whatever they are.
data Conditions {
  is_shielded: Bool = false,
  softness: Softness = whole,
  rinsing: Share = 0,
  sent: Share = 0,
  returned: Share = 0,
}

pub fn Plate.new(width: Extent, height: Extent) -> Plate {
  claim result.cells.width == width and result.cells.height == height and adds_up(result.cells)
  claim result.is_sealed() and result.cells.cells.items().all(cell => cell == Cell {})

  Plate {
    cells: Grid.filled(width, height, Cell {}),
    covers: Grid.filled(width, height, Cover {}),
    bubbles: Bubbles(width, height),
    current: Current(width, height),
    spare_cells: Grid.filled(width, height, Cell {}),
    conditions: Grid.filled(width, height, Conditions {}),
    sites: Grid.filled(width, height, Site {}),
  }
}

// A plate that has been worked on before. Its bath has come to rest, and has no bubbles.
pub fn Plate.resumed(take cells: Grid<Cell>, take covers: Grid<Cover>, laid: Laid) -> Plate {
  proved require is_same_size(covers, cells)

  blank = Plate(cells.width, cells.height)
  Plate { ..blank, cells, covers, laid }
}

pub fn Plate.mark(edit self, marks: [Stroke]) {
  var numbered = List<Stroke>()
  for stroke in marks {
    @strokes_made +%= 1
    numbered.push(Stroke { ..stroke, number: @strokes_made })
  }

  strokes.apply(edit @covers, numbered, (x, y, stroke, edit cover) => {
    was = cover
    cover.mark(x, y, stroke, @cells.at(x, y).metal)
    cover.look.old_work = show_through.after_stroke(was, cover, @cells, x, y)
  })
}

// Covers the whole plate afresh. The grooves that it already has are safe under wax. `seed` decides
// where the grains of rosin fall.
pub fn Plate.lay_ground(edit self, kind: Ground, seed: u32) {
  claim @is_covered_afresh() and @laid == Laid { ground: kind, is_dipped: false }
  claim if kind == :wax { @is_sealed() }

  if kind == :wax {
    cover_all(edit @covers, @cells, (_, _, metal) => Cover.waxed(metal))
  } else {
    grains = ground.dust(@cells.width, @cells.height, kind, seed)
    cover_all(edit @covers, @cells, (x, y, metal) => Cover.dusted(metal, grains.at(x, y)))
  }

  @laid = Laid { ground: kind }
}

inline fn cover_all(
  edit covers: Grid<Cover>,
  cells: Grid<Cell>,
  fresh: pure fn(Size, Size, Copper) -> Cover,
) {
  covers.update((x, y, edit cover) => {
    old_work = show_through.after_ground(cover, cells, x, y)
    cover = fresh(x, y, cells.at(x, y).metal)
    cover.look.old_work = old_work
  })
}

// Nothing is left of the last ground: no stop-out, no half-made scratch and no hollow under a roof.
// Only a grain of rosin has any grip. What shows through is the ink that the metal would hold.
pub spec fn Plate.is_covered_afresh(self) -> Bool {
  every y in 0..@cells.height {
    every x in 0..@cells.width {
      (it, look) = (@covers.at(x, y).resist, @covers.at(x, y).look)
      it.bed == @cells.at(x, y).metal
        and look.old_work.hold == rag.hold(@cells, x, y)
        and look.varnish == 0
        and (it.opening == 0 or it.opening == whole)
        and (it.grip > 0) == (@laid.ground != :wax and it.opening == 0)
    }
  }
}

pub spec fn Plate.is_sealed(self) -> Bool {
  every y in 0..@cells.height {
    every x in 0..@cells.width { not cross_at(@cells, @covers, x, y).here.has_liquid() }
  }
}

pub fn Plate.burnish(edit self, dab: Dab) { leveling.level(edit @cells, dab) }

// Draws a feather through the bath.
pub fn Plate.stir(edit self, stroke: Stroke) {
  @current.stir(stroke)
  @bubbles.brush_off(stroke)
}

// Takes the plate out of the bath, which bursts its bubbles.
pub fn Plate.lift(edit self) { @bubbles = Bubbles(@cells.width, @cells.height) }

// Leaves the plate in the bath for one step.
pub fn Plate.soak(edit self) {
  // Metal never grows back, and it's only eaten where it touches fresh liquid.
  claim every y in 0..@cells.height {
    every x in 0..@cells.width {
      @cells.at(x, y).metal == old @cells.at(x, y).metal
        or (@cells.at(x, y).metal < old @cells.at(x, y).metal
          and cross_at(old @cells, @covers, x, y).touches_fresh_liquid()
          and not @conditions.at(x, y).is_shielded)
    }
  }

  // Only a bubble can save metal that lies open to it, whether from above or from any side.
  claim every y in 0..@cells.height {
    every x in 0..@cells.width {
      if cross_at(old @cells, @covers, x, y).is_wide_open()
          and not @conditions.at(x, y).is_shielded {
        @cells.at(x, y).metal < old @cells.at(x, y).metal
      }
    }
  }

  // Whether it's wax, stop-out or a grain, a cover that hasn't crumbled only lets the bath in from
  // the side.
  claim every y in 0..@cells.height {
    every x in 0..@cells.width {
      cross = cross_at(old @cells, @covers, x, y)
      cross.here.is_bare()
        or cross.has_wall_in_fresh_liquid()
        or @cells.at(x, y).metal == cross.here.cell.metal
    }
  }

  claim @laid == Laid { ground: old @laid.ground, is_dipped: true }

  // All that the bath does to a ground is to loosen the grip of rosin.
  claim if @laid.ground == :wax { identical(@covers, old @covers) }
  claim every y in 0..@cells.height {
    every x in 0..@cells.width {
      (now, was) = (@covers.at(x, y).resist, old @covers.at(x, y).resist)
      now == Resist { ..was, grip: now.grip }
        and was.grip - 20 <= now.grip <= was.grip
        and @covers.at(x, y).look == old @covers.at(x, y).look
    }
  }

  if @laid.ground != :wax { @covers.update((_, _, edit cover) => cover.resist.loosen()) }

  turn = Turn { is_down: @steps % 2 == 1, reach: reaches[@steps / 2 % reaches.size] }
  @steps += 1
  @laid.is_dipped = true

  // What flows into a cell along its row flows out down its column, so both steps need one current.
  if not turn.is_down { @current.step() }

  // No proof can follow a loop that has floats in it, so they get one of their own.
  @conditions.update((x, y, edit given) => {
    given = conditions_at(@bubbles, @current, x, y, turn)
  })

  survey_all(edit @sites, @cells, @covers, @conditions, turn)

  gap = if turn.is_down { @cells.width } else { 1 }
  @spare_cells.cells.edit_items((edit next) => {
    copper.trade(@cells.cells.items(), @sites.cells.items(), gap, gap * turn.reach, edit next)
    proof touch.films_stay_local(next, @sites, @cells, @covers, turn.is_down)
    copper.bite(edit next, @sites.cells.items())
  })

  swap(edit @cells, edit @spare_cells)
  @bubbles.step(@cells, @sites, @current, u32.wrap(@steps))
}

fn conditions_at(bubbles: Bubbles, current: Current, x: Int, y: Int, turn: Turn) -> Conditions {
  way = if turn.is_down { vec2(0, 1) } else { vec2(1, 0) }
  reach = F32(turn.reach)
  midway = center_of(x, y) + way * (reach / 2)
  aside = vec2(-way.y, way.x) * (reach / 2)
  flow = current.flow_between(midway - aside, midway + aside, reach)
  Conditions {
    is_shielded: bubbles.shield(x, y),
    softness: softness(x, y),
    rinsing: to_share(still_mouth + current.velocity_at(midway).length() * 0.5),
    sent: i32(min(diffusion + max(flow, 0), whole)),
    returned: i32(min(diffusion + max(-flow, 0), whole)),
  }
}

fn survey_all(
  edit sites: Grid<Site>,
  cells: Grid<Cell>,
  covers: Grid<Cover>,
  conditions: Grid<Conditions>,
  turn: Turn,
) {
  proved require is_same_size(sites, cells)
  claim is_same_size(sites, cells) and touch.has_true_joins(sites, cells, covers, turn.is_down)
  claim every y in 0..cells.height {
    every x in 0..cells.width {
      touch.has_true_contact(
        sites.at(x, y),
        cross_at(cells, covers, x, y),
        conditions.at(x, y).is_shielded,
      )
    }
  }

  sites.update((x, y, edit site) => {
    site = survey(cells, covers, x, y, turn, conditions.at(x, y))
  })
}

fn survey(
  cells: Grid<Cell>,
  covers: Grid<Cover>,
  x: Size,
  y: Size,
  turn: Turn,
  given: Conditions,
) -> Site {
  claim touch.has_true_contact(result, cross_at(cells, covers, x, y), given.is_shielded)
  claim touch.has_true_join(result, cells, covers, x, y, turn.is_down)

  // The bath can't rinse a film through a bubble, or through the roof of a hollow.
  claim if given.is_shielded or cross_at(cells, covers, x, y).here.is_roofed_hollow() {
    result.mouth == 0
  }

  // No bath flows through the side of the tray.
  spec to_side = if turn.is_down { cells.height - y } else { cells.width - x }
  claim if turn.reach >= to_side { result.sent == 0 and result.returned == 0 }

  here = spot_at(cells, covers, x, y)
  around = Neighbors {
    left: spot_at(cells, covers, x - 1, y),
    right: spot_at(cells, covers, x + 1, y),
    above: spot_at(cells, covers, x, y - 1),
    below: spot_at(cells, covers, x, y + 1),
  }

  partner = if turn.is_down { around.below } else { around.right }
  room = if turn.is_down { cells.height - 1 - y } else { cells.width - 1 - x }
  Site {
    contact: exposure.contact(here, around, given.is_shielded) * given.softness / whole,
    mouth: if given.is_shielded {
      0
    } else if here.is_wet() {
      here.resist.bare(here.metal) * given.rinsing / whole
    } else {
      dry_mouth
    },
    is_joined: room > 0 and here.is_wet() and partner.is_wet(),
    sent: if room < turn.reach { 0 } else { given.sent },
    returned: if room < turn.reach { 0 } else { given.returned },
  }
}

inline fn spot_at(cells: Grid<Cell>, covers: Grid<Cover>, x: Int, y: Int) -> Spot {
  Spot {
    resist: covers.at(x, y).resist,
    metal: cells.at(x, y).metal,
    spent_film: cells.at(x, y).spent_film,
  }
}

// Some grains of the metal give way sooner than others, which roughens the floor of a hollow.
fn softness(x: Int, y: Int) -> Softness {
  i32(((0.8 + 0.2 * speck(x, y, 1)) * whole).to_int_clamped(whole * 4 / 5, whole))
}
