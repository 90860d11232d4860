// What it means for metal to touch fresh liquid, on a whole plate. These only serve the claims on
// `Plate.soak`. They call none of the code that they judge, and repeat its numbers, so that one
// slip can't change both.
import graphics { Grid }
import ./copper { Cell, Site, capacity, is_blend, whole }
import ./grids { is_same_size }
import ./resist { Resist }
import ./cover { Cover }

// A cell with its resist. Past the plate's edge, it's the nearest one inside.
pub spec data Place { cell: Cell, resist: Resist }

pub spec data Cross { here: Place, left: Place, right: Place, above: Place, below: Place }

pub spec fn cross_at(cells: Grid<Cell>, covers: Grid<Cover>, x: Size, y: Size) -> Cross {
  Cross {
    here: Place { cell: cells.at(x, y), resist: covers.at(x, y).resist },
    left: Place { cell: cells.at(x - 1, y), resist: covers.at(x - 1, y).resist },
    right: Place { cell: cells.at(x + 1, y), resist: covers.at(x + 1, y).resist },
    above: Place { cell: cells.at(x, y - 1), resist: covers.at(x, y - 1).resist },
    below: Place { cell: cells.at(x, y + 1), resist: covers.at(x, y + 1).resist },
  }
}

spec fn Cross.any_beside(self, holds: fn(Place) -> Bool) -> Bool {
  holds(@left) or holds(@right) or holds(@above) or holds(@below)
}

// There's room for liquid against a cell that has been scratched, or undercut since it was covered.
pub spec fn Place.has_liquid(self) -> Bool { @resist.opening > 0 or @cell.metal < @resist.bed }

spec fn Place.has_fresh_liquid(self) -> Bool { @has_liquid() and @cell.spent_film < capacity }

// The cell has no cover, or its wax, stop-out or grain has crumbled over a deep hollow.
pub spec fn Place.is_bare(self) -> Bool {
  @resist.opening > 0 or @resist.bed - @cell.metal > 4_500 + @resist.grip
}

pub spec fn Place.is_roofed_hollow(self) -> Bool { @has_liquid() and not @is_bare() }

pub spec fn Cross.has_wall_in_fresh_liquid(self) -> Bool {
  @any_beside(it => it.has_fresh_liquid() and it.cell.metal < @here.cell.metal)
}

// The fresh liquid on a bare face may have seeped there from the next cell.
pub spec fn Cross.touches_fresh_liquid(self) -> Bool {
  @has_wall_in_fresh_liquid()
    or (@here.is_bare() and (@here.has_fresh_liquid() or @any_beside(it => it.has_fresh_liquid())))
}

// The cell is scratched fully bare, or is the wall of a groove that's a twentieth of the plate
// deep, and the liquid all around it is at least half fresh.
pub spec fn Cross.is_wide_open(self) -> Bool {
  is_wall = @any_beside(it => it.has_liquid() and it.cell.metal <= @here.cell.metal - 3_000)
  (is_wall or (@here.resist.opening == whole and @here.cell.metal > 0))
    and @here.cell.spent_film <= capacity / 2
    and not @any_beside(it => it.cell.spent_film > capacity / 2)
}

// A Site has contact if its cell is wide open, and has none if it's dry or under a bubble.
pub spec fn has_true_contact(site: Site, cross: Cross, is_under_bubble: Bool) -> Bool {
  is_exposed = cross.here.is_bare() or cross.has_wall_in_fresh_liquid()
  if is_under_bubble { return site.contact == 0 }
  (site.contact == 0 or is_exposed) and (site.contact >= whole / 10 or not cross.is_wide_open())
}

// A film is joined to the next cell's, but never through a cover or the side of the tray.
pub spec fn has_true_join(
  site: Site,
  cells: Grid<Cell>,
  covers: Grid<Cover>,
  x: Size,
  y: Size,
  is_down: Bool,
) -> Bool {
  cross = cross_at(cells, covers, x, y)
  partner = if is_down { cross.below } else { cross.right }
  has_partner = if is_down { y + 1 < cells.height } else { x + 1 < cells.width }
  site.is_joined == (has_partner and cross.here.has_liquid() and partner.has_liquid())
}

pub spec fn has_true_joins(
  sites: Grid<Site>,
  cells: Grid<Cell>,
  covers: Grid<Cover>,
  is_down: Bool,
) -> Bool {
  every y in 0..cells.height {
    every x in 0..cells.width { has_true_join(sites.at(x, y), cells, covers, x, y, is_down) }
  }
}

// ## Why trading brings no liquid from afar

spec fn is_local(film: Int, cross: Cross) -> Bool {
  had_fresh = cross.here.has_fresh_liquid() or cross.any_beside(it => it.has_fresh_liquid())
  (film == capacity or had_fresh or not cross.here.has_liquid())
    and (film <= capacity / 2 or not cross.is_wide_open())
}

pub proof fn films_stay_local(
  traded: [Cell],
  sites: Grid<Site>,
  cells: Grid<Cell>,
  covers: Grid<Cover>,
  is_down: Bool,
) {
  spec gap = if is_down { cells.width } else { 1 }

  require is_same_size(sites, cells)
    and is_same_size(covers, cells)
    and traded.size == cells.cells.size
  require every k in 0..traded.size {
    is_blend(traded[k].spent_film, cells.cells.items(), sites.cells.items(), k, gap)
  }

  claim if has_true_joins(sites, cells, covers, is_down) {
    every y in 0..cells.height {
      every x in 0..cells.width {
        is_local(traded[y * cells.width + x].spent_film, cross_at(cells, covers, x, y))
      }
    }
  }

  if not has_true_joins(sites, cells, covers, is_down) { return }
  prove every y in 0..cells.height {
    every x in 0..cells.width {
      is_local(traded[y * cells.width + x].spent_film, cross_at(cells, covers, x, y))
    }
  } by {
    film_stays_local(traded[y * cells.width + x].spent_film, sites, cells, covers, x, y, is_down)
  }
}

proof fn film_stays_local(
  film: Int,
  sites: Grid<Site>,
  cells: Grid<Cell>,
  covers: Grid<Cover>,
  x: Size,
  y: Size,
  is_down: Bool,
) {
  spec gap = if is_down { cells.width } else { 1 }

  require is_same_size(sites, cells)
    and is_same_size(covers, cells)
    and x < cells.width
    and y < cells.height
  require has_true_joins(sites, cells, covers, is_down)
  require is_blend(film, cells.cells.items(), sites.cells.items(), y * cells.width + x, gap)

  claim is_local(film, cross_at(cells, covers, x, y))

  // The cell that trades with this one is above it, or on its left, or ends the row before.
  prove has_true_join(sites.at(x, y), cells, covers, x, y, is_down)
  (u, v) = if is_down { (x, y - 1) } else if x > 0 { (x - 1, y) } else { (cells.width - 1, y - 1) }
  if v >= 0 {
    prove has_true_join(sites.at(u, v), cells, covers, u, v, is_down)
  }
}
