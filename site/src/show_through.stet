// Which earlier work shows through a cell's cover. That's found when the cell is covered, by a new
// ground or by stop-out, and doesn't change in between.
import graphics { Grid }
import ./copper { Cell, Copper, whole }
import ./cover { Cover, OldWork }
import ./rag { faint }

// A new ground shows all the work that's in the metal. A line that has been rubbed out is
// forgotten.
pub inline fn after_ground(was: Cover, cells: Grid<Cell>, x: Size, y: Size) -> OldWork {
  hold = rag.hold(cells, x, y)
  had_line = was.look.old_work.is_line or has_new_line(was, cells.at(x, y).metal)
  OldWork { hold, is_line: hold > faint and had_line }
}

// A line that a stroke has stopped out joins the old work. The pits of the rosin that's on don't,
// since they would drown the lines.
pub inline fn after_stroke(was: Cover, now: Cover, cells: Grid<Cell>, x: Size, y: Size) -> OldWork {
  metal = cells.at(x, y).metal
  is_line_sealed = has_new_line(was, metal) and now.resist.bed == metal
  if is_line_sealed {
    OldWork { hold: rag.hold(cells, x, y), is_line: true }
  } else {
    was.look.old_work
  }
}

// Whether the cell has been bitten since it was covered, other than between grains of rosin.
fn has_new_line(cover: Cover, metal: Copper) -> Bool {
  metal < cover.resist.bed and cover.look.dust <= whole / 2
}
