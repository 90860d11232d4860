import graphics { Grid }
import ./strokes { Tool }

fn marked(marks: [Stroke]) -> Grid<Cover> {
  var grid = Grid.filled(60, 60, Cover {})
  strokes.apply(edit grid, marks, (x, y, stroke, edit cover) => cover.mark(x, y, stroke, 50_000))
  grid
}

fn across(tool: Tool, y: F32) -> Stroke { tool.stroke(vec2(10, y), vec2(50, y)) }

fn open_rows(grid: Grid<Cover>) -> List<Int> {
  List.filled_by(60, y => y).filter(y => grid.at(30, y).resist.opening > whole / 2)
}

test "the needle bares one row, and stops where its stroke does" {
  grid = marked([across(:needle, 30.5)])
  expect open_rows(grid) == [30]
  expect grid.at(30, 30).resist.opening == whole and grid.at(53, 30).resist.opening == 0
}

test "a stroke that doesn't move makes a dot" {
  expect open_rows(marked([Tool.needle.stroke(vec2(30.5, 9.5), vec2(30.5, 9.5))])) == [9]
}

test "the comb draws five lines, and the scraper one broad band" {
  expect open_rows(marked([across(:comb, 30.5)])) == [22, 26, 30, 34, 38]
  expect open_rows(marked([across(:scraper, 30)])).size == 26
}

test "the roulette pricks scattered holes" {
  expect 60
    < marked([across(:roulette, 30)]).cells.items().count(cover => cover.resist.opening > 0)
    < 240
}

test "the brush covers what was scratched before it, and not what's scratched after" {
  grid = marked([
    across(:needle, 20.5), across(:needle, 55.5), across(:brush, 25), across(:needle, 30.5),
  ])
  expect open_rows(grid) == [30, 55]
  expect grid.at(30, 20)
    == Cover { resist: Resist { opening: 0, bed: 50_000 }, look: Look { varnish: whole } }
}

test "every stroke of a long list is drawn" {
  expect open_rows(marked(List.filled_by(120, k => across(:needle, F32(k / 2) + 0.5)))).size == 60
}

test "the brush seals the cells whose middles it covers, and no others" {
  var grid = Grid.filled(60, 60, Cover { resist: Resist { opening: whole } })
  dab = Tool.brush.stroke(vec2(25, 35), vec2(25, 35))
  strokes.apply(edit grid, [dab], (x, y, stroke, edit cover) => cover.mark(x, y, stroke, 50_000))
  for y in 0..60 {
    for x in 0..60 {
      expect grid.at(x, y).resist.is_wet(50_000) == ((center_of(x, y) - dab.to).length() > 18)
    }
  }
}

type DrawingTool = Tool where it is :needle | :comb | :roulette | :scraper | :brush
type Moves = List<(DrawingTool, u8, u8, u8, u8)> where it.size <= 4

test "skipping the cells far from a stroke changes nothing, whichever way it goes" (moves: Moves) {
  marks = moves.map(((tool, a, b, c, d)) => {
    tool.stroke(vec2(F32(a), F32(b)) / 4, vec2(F32(c), F32(d)) / 4)
  })

  var everywhere = Grid.filled(60, 60, Cover {})
  for stroke in marks {
    everywhere.update((x, y, edit cover) => cover.mark(x, y, stroke, 50_000))
  }

  expect marked(marks).cells.items() == everywhere.cells.items()
}

test "a tool clears grains and stop-out wherever it would clear wax" {
  stroke = across(each(:needle, :comb, :roulette, :scraper), 30.3)
  var grid = Grid.filled(60, 60, Cover.dusted(50_000, true))
  marks = [Tool.brush.stroke(vec2(0, 0), vec2(10, 60)), stroke]
  strokes.apply(edit grid, marks, (x, y, made, edit cover) => cover.mark(x, y, made, 50_000))
  expect grid.cells.items().map(it => it.resist.opening)
    == marked([stroke]).cells.items().map(it => it.resist.opening)
}
