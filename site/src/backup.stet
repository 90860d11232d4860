// Copies of a workshop's plate and prints that can leave the GPU, and so outlast it.
import gpu
import graphics { Extent, Grid }
import ./copper { Cell }
import ./ink { Amount, Ink }
import ./plate { Plate, copper_in, is_same_size }
import ./press { Print, made_by }
import ./wax { Wax }
import ./workshop { Progress, Workshop }

// Each grid is a row of plain numbers, three to a cell. A browser reads those back in one piece,
// where a list of records would stop the page for a tenth of a second.
pub data Backup<Numbers> {
  width: Extent,
  height: Extent,
  cells: Numbers,
  wax: Numbers,
  inks: Numbers,
  progress: Progress,
}

// The GPU makes this in an instant, so the work can go on while it's read.
pub type Taken = Backup<gpu.Buffer<i32>>
pub type Kept = Backup<List<i32>>

// The numbers have every field of every cell.
pub spec fn has_grids(cells: [i32], wax: [i32], inks: [i32], shop: Workshop) -> Bool {
  has_cells(cells, shop.plate.cells.cells.items())
    and has_wax(wax, shop.plate.wax.cells.items())
    and has_inks(inks, shop.inks.cells.items())
}

spec fn has_cells(numbers: [i32], cells: [Cell]) -> Bool {
  numbers.size == 3 * cells.size and every k, it in cells {
    numbers[3 * k] == it.metal
      and numbers[3 * k + 1] == it.spent_film
      and numbers[3 * k + 2] == it.spent_bath
  }
}

spec fn has_wax(numbers: [i32], wax: [Wax]) -> Bool {
  numbers.size == 3 * wax.size and every k, it in wax {
    numbers[3 * k] == it.opening
      and numbers[3 * k + 1] == it.bed
      and numbers[3 * k + 2] == it.varnish
  }
}

spec fn has_inks(numbers: [i32], inks: [Ink]) -> Bool {
  numbers.size == 3 * inks.size and every k, it in inks {
    numbers[3 * k] == it.amount and numbers[3 * k + 1] == it.held and numbers[3 * k + 2] == it.worn
  }
}

pub fn of(shop: Workshop) -> Taken {
  claim has_grids(result.cells.items(), result.wax.items(), result.inks.items(), shop)

  Backup {
    width: shop.inks.width,
    height: shop.inks.height,
    cells: to_numbers(shop.plate.cells, it => [it.metal, it.spent_film, it.spent_bath]),
    wax: to_numbers(shop.plate.wax, it => [it.opening, it.bed, it.varnish]),
    inks: to_numbers(shop.inks, it => [it.amount, it.held, it.worn]),
    progress: shop.progress(),
  }
}

// The grids are read in turn, so that no one frame pays for all three.
pub fn read(taken: Taken) -> Kept {
  claim result.cells == taken.cells.items()
    and result.wax == taken.wax.items()
    and result.inks == taken.inks.items()

  Backup {
    width: taken.width,
    height: taken.height,
    cells: await taken.cells.read(),
    wax: await taken.wax.read(),
    inks: await taken.inks.read(),
    progress: taken.progress,
  }
}

pub fn restore(kept: Kept, take prints: List<Print>) -> Workshop {
  claim has_grids(kept.cells, kept.wax, kept.inks, result) and identical(result.prints, prints)

  var cells = Grid.filled(kept.width, kept.height, Cell {})
  var wax = Grid.filled(kept.width, kept.height, Wax {})
  var inks = Grid.filled(kept.width, kept.height, Ink {})
  from_numbers(edit cells, kept.cells, (metal, spent_film, spent_bath) => Cell {
    metal,
    spent_film,
    spent_bath,
  })

  from_numbers(edit wax, kept.wax, (opening, bed, varnish) => Wax { opening, bed, varnish })
  from_numbers(edit inks, kept.inks, (amount, held, worn) => Ink { amount, held, worn })
  Workshop.resumed(Plate.resumed(cells, wax), inks, prints, kept.progress)
}

// ## Prints

pub data KeptPrint { width: Extent, height: Extent, ink: List<Amount> }

// These are exact copies of the prints, in their order.
pub spec fn are_copies(kept: [KeptPrint], prints: [Print]) -> Bool {
  kept.size == prints.size and every k, print in prints {
    kept[k].width == print.ink.width and kept[k].height == print.ink.height and kept[k].ink == print.ink.cells.items()
  }
}

// Only the person's are kept.
pub fn read_prints(prints: [Print]) -> List<KeptPrint> {
  claim are_copies(result, made_by(prints, :person))

  var kept = List<KeptPrint>()
  for print in prints {
    if print.maker != :person { continue }
    ink = await print.ink.cells.read()
    kept.push(KeptPrint { width: print.ink.width, height: print.ink.height, ink })
  }

  kept
}

pub fn restore_prints(kept: [KeptPrint]) -> List<Print> {
  claim are_copies(kept, result) and result.all(print => print.maker == :person)

  kept.map(print => {
    var ink = Grid.filled(print.width, print.height, Amount(0))
    ink.cells = gpu.Buffer.of(print.ink)
    Print { ink, maker: :person }
  })
}

// ## Numbers

inline fn to_numbers<T: Plain>(grid: Grid<T>, fields: pure fn(T) -> [i32; 3]) -> gpu.Buffer<i32> {
  gpu.Buffer.filled_by(3 * grid.cells.size, k => fields(grid.cells.items()[k / 3])[k % 3])
}

inline fn from_numbers<T: Plain>(
  edit grid: Grid<T>,
  numbers: [i32],
  make: pure fn(i32, i32, i32) -> T,
) {
  require numbers.size == 3 * grid.cells.size

  uploaded = gpu.Buffer.of(numbers)
  grid.cells.each((k, edit item) => {
    item = make(uploaded.items()[3 * k], uploaded.items()[3 * k + 1], uploaded.items()[3 * k + 2])
  })
}
