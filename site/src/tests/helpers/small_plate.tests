// Helpers for the tests that work on a plate without the page. Their loops run on the CPU, so most
// of their plates are small.
import graphics { Grid }
import shading { vec2 }
import ../../copper { Cell }
import ../../ground { Ground }
import ../../ink { Amount }
import ../../strokes { Stroke, Tool }
import ../../workshop { Stage, Workshop, rolling_steps, steps_per_second }

pub const rosins = [Ground.fine_rosin, :coarse_rosin]

// A stroke down the whole of a plate that's up to 60 cells high.
pub fn upright(tool: Tool, x: F32) -> Stroke { tool.stroke(vec2(x, -20), vec2(x, 60)) }

pub fn total_copper(cells: [Cell]) -> Int {
  cells.sum(cell => Int(cell.metal) + cell.spent_film + cell.spent_bath)
}

// ## From the ground to the print

pub fn dusted(width: Int, height: Int, rosin: Ground) -> Workshop {
  var shop = Workshop(width, height)
  shop.lay_ground(rosin, 1)
  shop
}

pub fn step_for(edit shop: Workshop, steps: Int) {
  for _ in 0..steps { shop.step() }
}

pub fn dip(edit shop: Workshop, seconds: Int) {
  shop.timer = seconds * steps_per_second
  shop.enter(:biting)
  step_for(edit shop, seconds * steps_per_second)
}

// Goes to Wipe, and waits for the roller.
pub fn roll_on_ink(edit shop: Workshop) {
  shop.enter(:inking)
  step_for(edit shop, rolling_steps)
}

pub fn wipe_clean(edit shop: Workshop) {
  roll_on_ink(edit shop)
  for y in 0..=shop.inks.height by 60 {
    shop.work([Tool.rag.stroke(vec2(-99, F32(y)), vec2(999, F32(y))); 12])
  }
}

// What a copy of the plate would print, wiped clean.
pub fn trial_print(take shop: Workshop) -> Grid<Amount> {
  wipe_clean(edit shop)
  shop.enter(:printing)
  shop.prints[0].ink
}

// The gray that the paper's shader gives to this much ink.
fn gray(ink: F64) -> F64 { (0.78 * (ink * -0.00093).exp() + 0.007).pow(1.0 / 2.4) }

// The tone of some cells, from 0 for a clean plate to 100 for an unwiped one. A saved picture has
// four pixels to a cell, each blended with the cells beside it.
pub fn tone(print: Grid<Amount>, left: Int, top: Int, width: Int = 40, height: Int = 40) -> F64 {
  grays = List.filled_by(4 * width * height, k => {
    (column, row) = (k % (2 * width), k / (2 * width))
    (x, y) = (left + column / 2, top + row / 2)
    (u, v) = (x + column % 2 * 2 - 1, y + row % 2 * 2 - 1)
    gray(F64(9 * print.at(x, y) + 3 * print.at(u, y) + 3 * print.at(x, v) + print.at(u, v)) / 16.0)
  })

  (gray(70.0) - grays.sum() / F64(grays.size)) / (gray(70.0) - gray(5_000.0)) * 100.0
}

// ## Generated work, for a plate of 7 by 5 cells

pub type Action =
  | use(Tool, u8, u8)
  | enter(Stage)
  | wait(u8)
  | set_timer(u8)
  | lay(Ground, u8)
  | new_plate

pub type Actions = List<Action> where it.size <= 24

pub const inking_a_line: List<Action> = [
  :use(:needle, 101, 200), :enter(:biting), :wait(40), :enter(:inking), :wait(40),
]

pub fn act(edit shop: Workshop, action: Action) {
  match action {
    :use(tool, x, y) => shop.work([tool.stroke(vec2(F32(x % 7), 0), vec2(F32(x) - 99, F32(y)))])
    :enter(stage) => shop.enter(stage)
    :wait(steps) => step_for(edit shop, steps % 48)
    :set_timer(steps) => shop.timer = steps
    :lay(ground, seed) => shop.lay_ground(ground, seed)
    :new_plate => shop.take_new_plate()
  }
}
