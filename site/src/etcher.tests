// A picture of two lines, of which the left one is stopped out after the first dip.
fn two_lines() -> Picture {
  Picture {
    lines: [upright(:needle, 10.5), upright(:needle, 50.5)],
    first_stopping: [upright(:brush, 10)],
    second_stopping: [],
    detail: Vec2.zero(),
  }
}

fn upright(tool: Tool, x: F32) -> Stroke { tool.stroke(vec2(x, -20), vec2(x, 40)) }

fn finish(take etcher: Etcher, edit shop: Workshop) {
  while etcher.is_busy() {
    etcher.step(edit shop)
    shop.step()
  }
}

test "a demonstration dips three times, and prints the line that wasn't stopped out darker" {
  var shop = Workshop(60, 12)
  finish(Etcher.demonstrating(two_lines(), 0), edit shop)
  expect shop.dips == [90, 180, 300] and shop.stage == :printing
  (stopped, open) = (shop.prints[0].ink.at(49, 5), shop.prints[0].ink.at(9, 5))
  expect 1_000 < stopped < 2_500 and open > 5_000
}

test "the etcher's wiping leaves no more than a light tone anywhere" {
  set_time_limit(2m)
  var shop = Workshop(720, 540)
  shop.enter(:inking)
  while shop.is_rolling() { shop.step() }
  finish(Etcher.wiping(), edit shop)
  expect shop.inks.cells.items().all(ink => ink.amount < 500)
}

test "the person's print is still on the bench after the etcher has printed six times" {
  var shop = Workshop(60, 12)
  shop.enter(:inking)
  while shop.is_rolling() { shop.step() }
  shop.enter(:printing)
  for _ in 0..6 {
    shop.take_new_plate()
    finish(Etcher.demonstrating(two_lines(), 0), edit shop)
  }

  // Only the person left a plate unwiped.
  expect shop.prints.count(print => print.ink.at(30, 5) == 5_000) == 1
}
