// What claims say about grids of any kind.
import graphics { Grid }

pub spec fn is_same_size<A: Plain, B: Plain>(a: Grid<A>, b: Grid<B>) -> Bool {
  a.width == b.width and a.height == b.height
}
