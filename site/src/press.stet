// The press, which moves a picture from the plate onto paper that lies face down on it.
import gpu
import graphics { Extent, Grid }
import ./ink { Amount, Ink }

// Each maker's older prints than these are put away.
const most_prints = 6

pub type Maker = person | etcher

pub data Print { ink: Grid<Amount>, maker: Maker }

pub spec fn made_by(prints: [Print], maker: Maker) -> [Print] {
  prints.filter(print => print.maker == maker)
}

pub spec fn is_mirror_image(print: Grid<Amount>, inks: Grid<Ink>) -> Bool {
  print.width == inks.width and print.height == inks.height and every y in 0..inks.height {
    every x in 0..inks.width { print.at(x, y) == inks.at(inks.width - 1 - x, y).amount }
  }
}

// A print has the amount of ink at each place on its paper, as seen from the printed side.
pub fn pull(inks: Grid<Ink>) -> Grid<Amount> {
  claim is_mirror_image(result, inks)

  var print = Grid.filled(inks.width, inks.height, Amount(0))
  print.cells.edit_items(
    (edit paper) => transfer(inks.cells.items(), inks.width, inks.height, edit paper)
  )
  print
}

pub fn transfer(inks: [Ink], width: Extent, height: Extent, edit paper: [Amount]) {
  require inks.size == width * height and paper.size == inks.size

  // The print is an exact mirror image of the ink.
  claim every y in 0..height {
    every x in 0..width {
      paper[y * width + x] == inks[y * width + (width - 1 - x)].amount
    }
  }

  gpu.each(edit paper, (k, edit amount) => {
    (y, x) = (k / width, k % width)
    amount = inks[y * width + width - 1 - x].amount
  })
}

// There's a new print in front, and the only one that's gone is its maker's oldest, if they had
// six.
pub spec fn has_one_more(now: [Print], before: [Print], maker: Maker) -> Bool {
  now.size > 0 and now[0].maker == maker and every whose: Maker {
    had = made_by(before, whose)
    kept = if whose == maker and had.size >= 6 { had.size - 1 } else { had.size }
    identical(made_by(now[1..], whose), had[..kept])
  }
}

// Lays a print on the bench, where the newest comes first.
pub fn lay(edit prints: List<Print>, take print: Print) {
  claim has_one_more(prints, old prints, print.maker) and identical(prints[0], print)

  maker = print.maker
  if prints.count(it => it.maker == maker) >= most_prints
      and prints.find_last_where(it => it.maker == maker) is some(oldest) {
    _ = prints.remove(oldest)
  }

  prints.insert(0, print)
}
