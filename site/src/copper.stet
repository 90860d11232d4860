// Where the copper is, and the only two ways that it moves: liquid is traded, and metal is bitten.
// These rules know nothing of grounds, bubbles or currents. They're told what those add up to at
// each cell, as a Site, and they keep every unit of copper whatever they're told.
import gpu
import graphics { Grid }
import ./transit

// The units of copper in one cell of a new plate.
pub const thickness = 60_000

// The units of liquid in each layer over a cell. Each is fresh until it takes up a unit of copper.
pub const capacity = 16_384

// The units that fresh liquid eats from a bare cell in one step.
pub const appetite = 24

// A Share counts in 256ths, so this is all of something.
pub const whole = 256

pub type Copper = i32 where 0 <= it <= thickness
pub type Spent = i32 where 0 <= it <= capacity
pub type Share = i32 where 0 <= it <= whole

// The spent liquid in a bath. It has room to spare, since liquid flows in along a row a step before
// it flows out down a column, and a bath that refused it would dam the current.
pub type Load = i32 where 0 <= it <= 2 * capacity

// The metal that liquid touches, as a share of a cell's face. Walls can make it more than a whole.
pub type Contact = i32 where 0 <= it <= 4 * whole

// How far on in the list of cells a cell's partner is.
pub type Gap = Int where 1 <= it <= 1_000_000

// A column through the tray. The film is the layer of liquid that lies against the metal, and the
// bath is the layer that flows above the cover.
pub data Cell { metal: Copper = thickness, spent_film: Spent = 0, spent_bath: Load = 0 }

// `mouth` is how freely the film mixes with the bath above it, and `is_joined` says whether it
// reaches its partner's film. `sent` is the share of this cell's bath that goes to its partner, and
// `returned` is the share of the partner's that comes back.
pub data Site {
  contact: Contact = 0,
  mouth: Share = 0,
  is_joined: Bool = false,
  sent: Share = 0,
  returned: Share = 0,
}

pub fn Cell.depth(self) -> Copper { thickness - @metal }

pub spec fn all_copper(cell: Cell) -> Int { cell.metal + cell.spent_film + cell.spent_bath }

pub spec fn copper_in(cells: Grid<Cell>) -> Int { cells.cells.items().sum(all_copper) }

// The copper in the plate and the bath adds up to the original amount.
pub spec fn adds_up(cells: Grid<Cell>) -> Bool {
  copper_in(cells) == cells.width * cells.height * thickness
}

// ## Biting

pub fn bite(edit cells: [Cell], sites: [Site]) {
  require sites.size == cells.size
  claim cells.sum(all_copper) == (old cells).sum(all_copper)

  // Metal never grows back, and it's only eaten where it touches liquid that has some freshness.
  claim every k, was in old cells {
    cells[k].metal == was.metal
      or (cells[k].metal < was.metal and sites[k].contact > 0 and was.spent_film < capacity)
  }

  // Metal that's a tenth bare, under liquid that's at least half fresh, is always eaten.
  claim every k, was in old cells {
    if sites[k].contact >= whole / 10 and was.spent_film <= capacity / 2 and was.metal > 0 {
      cells[k].metal < was.metal
    }
  }

  gpu.each(edit cells, (k, edit cell) => {
    cell = mixed(bitten(cell, sites[k].contact), sites[k].mouth)
  })
}

fn bitten(cell: Cell, contact: Contact) -> Cell {
  fresh = capacity - cell.spent_film
  eaten = min(appetite * contact * fresh / (whole * capacity), min(fresh, cell.metal))
  Cell { ..cell, metal: cell.metal - eaten, spent_film: cell.spent_film + eaten }
}

// At most a quarter of the difference moves, so the layers never overshoot each other.
fn mixed(cell: Cell, mouth: Share) -> Cell {
  rising = (cell.spent_film - min(cell.spent_bath, capacity)) * mouth / (4 * whole)
  Cell { ..cell, spent_film: cell.spent_film - rising, spent_bath: cell.spent_bath + rising }
}

// ## Trading

// Each film trades with the one `film_gap` further on, and each bath with the one `bath_gap` on.
// Spent liquid that goes one way is paid for with fresh, so every layer stays full.
pub fn trade(cells: [Cell], sites: [Site], film_gap: Gap, bath_gap: Gap, edit next: [Cell]) {
  require sites.size == cells.size and next.size == cells.size
  claim next.sum(all_copper) == cells.sum(all_copper)
  claim every k, cell in cells { next[k].metal == cell.metal }
  claim every k in 0..cells.size { is_blend(next[k].spent_film, cells, sites, k, film_gap) }

  gpu.each(edit next, (k, edit cell) => {
    seeped = seepage(cells, sites, k - film_gap, film_gap) - seepage(cells, sites, k, film_gap)
    flowed = flow(cells, sites, k - bath_gap, bath_gap) - flow(cells, sites, k, bath_gap)
    cell = Cell {
      metal: cells[k].metal,
      spent_film: cells[k].spent_film + seeped,
      spent_bath: cells[k].spent_bath + flowed,
    }
  })

  spec seeps = range_list(0, cells.size).map(k => Int(seepage(cells, sites, k, film_gap)))
  spec flows = range_list(0, cells.size).map(k => Int(flow(cells, sites, k, bath_gap)))
  proof transit.all_arrives(
    cells.map(all_copper),
    next.map(all_copper),
    seeps,
    film_gap,
    flows,
    bath_gap,
  )
}

// A film ends up no fresher, and no more spent, than the films that were joined to it.
pub spec fn is_blend(film: Int, cells: [Cell], sites: [Site], k: Int, gap: Int) -> Bool {
  if k < 0 or k >= cells.size or gap < 1 or sites.size != cells.size { return false }
  own = cells[k].spent_film
  behind = if k >= gap and sites[k - gap].is_joined { cells[k - gap].spent_film } else { own }
  ahead = if k + gap < cells.size and sites[k].is_joined { cells[k + gap].spent_film } else { own }
  min(own, min(behind, ahead)) <= film <= max(own, max(behind, ahead))
}

// The spent liquid that seeps from the film at `k` to its partner's.
fn seepage(cells: [Cell], sites: [Site], k: Int, gap: Gap) -> i32 {
  if k < 0 or k >= min(cells.size - gap, sites.size) or not sites[k].is_joined { return 0 }
  (here, there) = (cells[k].spent_film, cells[k + gap].spent_film)
  affordable((here - there) / 16, here, there, capacity)
}

// The spent liquid that flows from the bath at `k` to its partner's.
fn flow(cells: [Cell], sites: [Site], k: Int, gap: Gap) -> i32 {
  if k < 0 or k >= min(cells.size - gap, sites.size) { return 0 }
  (here, there) = (cells[k].spent_bath, cells[k + gap].spent_bath)
  affordable((here * sites[k].sent - there * sites[k].returned) / whole, here, there, 2 * capacity)
}

// A layer makes two trades at once, so each may use only half of its spent liquid or of its room.
fn affordable(wanted: i32, here: Load, there: Load, most: Load) -> i32 {
  min(max(wanted, -(min(there, most - here) / 2)), min(here, most - there) / 2)
}
