fn upright(tool: Tool, x: F32) -> Stroke { tool.stroke(vec2(x, -20), vec2(x, 40)) }

fn step_for(edit shop: Workshop, steps: Int) {
  for _ in 0..steps { shop.step() }
}

fn depth(shop: Workshop, x: Int) -> Int { shop.plate.cells.at(x, 5).depth() }

// A plate with one line in column 10, which has had a dip of five seconds.
fn bitten() -> Workshop {
  var shop = Workshop(60, 12)
  shop.work([upright(:needle, 10.5)])
  shop.timer = 150
  shop.enter(:biting)
  step_for(edit shop, 150)
  shop
}

fn pull_print(edit shop: Workshop) {
  shop.enter(:inking)
  step_for(edit shop, rolling_steps)
  shop.work([upright(:rag, 30); 20])
  shop.enter(:printing)
}

test "the timer ends a dip, and nothing is bitten out of the bath" {
  var shop = bitten()
  expect shop.stage == :drawing and shop.dips == [150]
  lifted = depth(shop, 10)
  step_for(edit shop, 50)
  expect lifted > 0 and depth(shop, 10) == lifted
}

test "a tool does nothing at another tool's stage" {
  var shop = Workshop(60, 12)
  shop.work([upright(:feather, 10), upright(:rag, 10)])
  shop.enter(:biting)
  shop.work([upright(:scraper, 10)])
  step_for(edit shop, 20)
  expect depth(shop, 10) == 0 and shop.hand is none
}

test "the roller inks the whole of a plate" {
  var shop = Workshop(720, 540)
  shop.enter(:inking)
  step_for(edit shop, rolling_steps)
  expect not shop.is_rolling() and shop.inks.cells.items().all(it => it.amount == ink.coat)
}

test "a bitten line prints on the other side, and one that was only scratched doesn't print" {
  var shop = bitten()
  shop.work([upright(:needle, 20.5)])
  pull_print(edit shop)
  expect shop.prints[0].at(49, 5) > 1_500
  expect shop.prints[0].at(10, 5) == ink.plate_tone and shop.prints[0].at(39, 5) == ink.plate_tone
}

test "a plate can't be printed before it's inked" {
  var shop = bitten()
  shop.enter(:printing)
  expect shop.stage == :drawing and shop.prints.is_empty()
}

test "a plate can be waxed again for a second state, and the first print doesn't change" {
  var shop = bitten()
  pull_print(edit shop)
  shop.enter(:drawing)
  shop.work([upright(:needle, 40.5)])
  shop.enter(:biting)
  step_for(edit shop, 150)
  pull_print(edit shop)
  (second, first) = (shop.prints[0], shop.prints[1])
  expect second.at(49, 5) == first.at(49, 5)
  expect second.at(19, 5) > 1_500 and first.at(19, 5) == ink.plate_tone
}

test "a new plate is blank, and only the newest prints are kept" {
  var shop = bitten()
  for _ in 0..8 { pull_print(edit shop) }
  shop.take_new_plate()
  expect depth(shop, 10) == 0 and shop.dips.is_empty() and shop.prints.size == 6
}

fn clinging(shop: Workshop) -> Int {
  shop.plate.bubbles.squares.cells.items().count(bubble => bubble.is_clinging())
}

test "a feather clears the bubbles, and so does lifting the plate out" {
  var shop = Workshop(60, 36)
  shop.work([upright(:scraper, 30)])
  shop.enter(:biting)
  step_for(edit shop, 120)
  expect clinging(shop) > 0
  if each(true, false) { shop.work([upright(:feather, 30)]) } else { shop.enter(:drawing) }
  expect clinging(shop) == 0
}
