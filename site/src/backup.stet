// Copies of a workshop's plate and prints that can leave the GPU, and so outlast it.
import gpu
import graphics { Extent, Grid }
import ./copper { Cell, adds_up }
import ./ink { Amount, Ink }
import ./plate { Plate }
import ./press { Print, made_by }
import ./cover { Cover, Look, OldWork }
import ./resist { Resist }
import ./workshop { Progress, Workshop }

// Each grid is a row of plain numbers, three to a cell. A browser reads those back in one piece,
// where a list of records would stop the page for a tenth of a second.
pub data Backup<Numbers> {
  width: Extent,
  height: Extent,
  cells: Numbers,
  covers: Numbers,
  inks: Numbers,
  progress: Progress,
}

// The GPU makes this in an instant, so the work can go on while it's read.
pub type Taken = Backup<gpu.Buffer<i32>>
pub type Kept = Backup<List<i32>>

// The numbers have every field of every cell.
pub spec fn has_grids(cells: [i32], covers: [i32], inks: [i32], shop: Workshop) -> Bool {
  has_cells(cells, shop.plate.cells.cells.items())
    and has_covers(covers, shop.plate.covers.cells.items())
    and has_inks(inks, shop.inks.cells.items())
}

spec fn has_cells(numbers: [i32], cells: [Cell]) -> Bool {
  numbers.size == 3 * cells.size and every k, it in cells {
    numbers[3 * k] == it.metal
      and numbers[3 * k + 1] == it.spent_film
      and numbers[3 * k + 2] == it.spent_bath
  }
}

spec fn has_covers(numbers: [i32], covers: [Cover]) -> Bool {
  numbers.size == 3 * covers.size and every k, it in covers {
    Cover { resist, look } = it
    numbers[3 * k]
        == resist.opening + (if look.old_work.is_line { 512 } else { 0 }) + look.dust * 65_536
      and numbers[3 * k + 1] == resist.bed + resist.grip * 65_536
      and numbers[3 * k + 2] == look.old_work.hold + look.varnish * 65_536
  }
}

spec fn has_inks(numbers: [i32], inks: [Ink]) -> Bool {
  numbers.size == 3 * inks.size and every k, it in inks {
    numbers[3 * k] == it.amount and numbers[3 * k + 1] == it.held and numbers[3 * k + 2] == it.worn
  }
}

pub fn of(shop: Workshop) -> Taken {
  claim has_grids(result.cells.items(), result.covers.items(), result.inks.items(), shop)
  claim result.progress == shop.progress()

  Backup {
    width: shop.inks.width,
    height: shop.inks.height,
    cells: to_numbers(shop.plate.cells, it => [it.metal, it.spent_film, it.spent_bath]),
    covers: to_numbers(shop.plate.covers, pack),
    inks: to_numbers(shop.inks, it => [it.amount, it.held, it.worn]),
    progress: shop.progress(),
  }
}

// The grids are read in turn, so that no one frame pays for all three.
pub fn read(taken: Taken) -> Kept {
  claim result.cells == taken.cells.items()
    and result.covers == taken.covers.items()
    and result.inks == taken.inks.items()
    and result.progress == taken.progress

  Backup {
    width: taken.width,
    height: taken.height,
    cells: await taken.cells.read(),
    covers: await taken.covers.read(),
    inks: await taken.inks.read(),
    progress: taken.progress,
  }
}

pub fn restore(kept: Kept, take prints: List<Print>) -> Workshop {
  require [kept.cells.size, kept.covers.size, kept.inks.size].all(
    it => it == 3 * kept.width * kept.height
  )
  claim has_grids(kept.cells, kept.covers, kept.inks, result) and identical(result.prints, prints)
  claim if kept.progress.stage != :biting { result.progress() == kept.progress }

  var cells = List<Cell>(), covers = List<Cover>(), inks = List<Ink>()
  for k in 0..kept.width * kept.height {
    (a, b, c) = (3 * k, 3 * k + 1, 3 * k + 2)
    cells.push(Cell { metal: kept.cells[a], spent_film: kept.cells[b], spent_bath: kept.cells[c] })
    covers.push(unpack(kept.covers[a], kept.covers[b], kept.covers[c]))
    inks.push(Ink { amount: kept.inks[a], held: kept.inks[b], worn: kept.inks[c] })
  }

  (width, height) = (kept.width, kept.height)
  plate =
    Plate.resumed(grid_of(width, height, cells), grid_of(width, height, covers), kept.progress.laid)
  Workshop.resumed(plate, grid_of(width, height, inks), prints, kept.progress)
}

// So a restored plate has the cells that it had when it was backed up, and all of its copper.
pub proof fn comes_back_whole(kept: Kept, before: Workshop, after: Workshop) {
  require has_grids(kept.cells, kept.covers, kept.inks, before)
  require has_grids(kept.cells, kept.covers, kept.inks, after)
  claim after.plate.cells.cells.items() == before.plate.cells.cells.items()
  claim after.plate.covers.cells.items() == before.plate.covers.cells.items()
  claim after.inks.cells.items() == before.inks.cells.items()
  claim if adds_up(before.plate.cells) { adds_up(after.plate.cells) }
}

// ## Prints

pub data KeptPrint { width: Extent, height: Extent, ink: List<Amount> }

// These are exact copies of the prints, in their order.
pub spec fn are_copies(kept: [KeptPrint], prints: [Print]) -> Bool {
  kept.size == prints.size and every k, print in prints {
    kept[k].width == print.ink.width
      and kept[k].height == print.ink.height
      and kept[k].ink == print.ink.cells.items()
  }
}

// Only the person's are kept.
pub fn read_prints(prints: [Print]) -> List<KeptPrint> {
  claim are_copies(result, made_by(prints, :person))

  var kept = List<KeptPrint>()
  for print in prints {
    if print.maker != :person { continue }
    ink = await print.ink.cells.read()
    kept.push(KeptPrint { width: print.ink.width, height: print.ink.height, ink })
  }

  kept
}

pub fn restore_prints(kept: [KeptPrint]) -> List<Print> {
  claim are_copies(kept, result) and result.all(print => print.maker == :person)

  kept.map(print => Print { ink: grid_of(print.width, print.height, print.ink), maker: :person })
}

// ## Grids

// A cover has seven fields, so they share the three numbers. The low half of a number has room for
// any amount of copper, which is at most 60,000. The high half holds up to 32,767, and so has room
// for a grip of 32,000. A Share is at most 256, which leaves the next bit free to mark a line.
const high_half = 1 << 16
const line_bit = 1 << 9

fn pack(cover: Cover) -> [i32; 3] {
  claim never panics

  Cover { resist, look } = cover
  [
    resist.opening + (if look.old_work.is_line { line_bit } else { 0 }) + look.dust * high_half,
    resist.bed + resist.grip * high_half,
    look.old_work.hold + look.varnish * high_half,
  ]
}

fn unpack(a: i32, b: i32, c: i32) -> Cover {
  is_line = a % high_half >= line_bit
  opening = a % high_half - (if is_line { line_bit } else { 0 })
  old_work = OldWork { hold: c % high_half, is_line }
  Cover {
    resist: Resist { opening, bed: b % high_half, grip: b / high_half },
    look: Look { varnish: c / high_half, dust: a / high_half, old_work },
  }
}

inline fn to_numbers<T: Plain>(grid: Grid<T>, fields: pure fn(T) -> [i32; 3]) -> gpu.Buffer<i32> {
  gpu.Buffer.filled_by(3 * grid.cells.size, k => fields(grid.cells.items()[k / 3])[k % 3])
}

fn grid_of<T: Plain>(width: Extent, height: Extent, items: [T]) -> Grid<T> {
  require items.size == width * height

  var grid = Grid.filled(width, height, items[0])
  grid.cells = gpu.Buffer.of(items)
  grid
}
