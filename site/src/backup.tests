import ./ground
import ./tests/helpers/small_plate { Action, Actions, act, inking_a_line }

fn grids(shop: Workshop) -> (List<Cell>, List<Cover>, List<Ink>) {
  (shop.plate.cells.cells.items(), shop.plate.covers.cells.items(), shop.inks.cells.items())
}

test "whatever was done to a plate, it's restored just as it would be lifted out" (
  actions: Actions,
) {
  var shop = Workshop(7, 5)
  next: List<Action> = [:use(:rag, 99, 9), :enter(each(:drawing, :inking)), :use(:brush, 0, 0)]
  for action in inking_a_line + next + actions { act(edit shop, action) }
  var restored = restore(read(of(shop)), [])
  is_just_dipped = shop.stage == :biting and shop.age == 0
  dips = copy shop.dips
  if shop.stage == :biting { shop.enter(:drawing) }
  expect grids(restored) == grids(shop) and restored.stage == shop.stage
  expect restored.plate.laid == shop.plate.laid
  expect restored.dips == (if is_just_dipped { dips } else { shop.dips })
    and restored.timer == shop.timer

  // A roller that was halfway goes on, and one that had finished doesn't run again.
  for action in [Action.wait(45), :use(:rag, 99, 9)] {
    act(edit shop, action)
    act(edit restored, action)
  }

  expect grids(restored) == grids(shop)
}

test "a backup is of the moment when it's taken, however much later it's read" {
  var shop = Workshop(7, 5)
  act(edit shop, :use(:needle, 101, 200))
  (taken, before) = (of(shop), grids(shop))
  for action in [Action.use(:scraper, 0, 0), :enter(:biting), :wait(20), :enter(:inking)] {
    act(edit shop, action)
  }

  expect grids(restore(read(taken), [])) == before and grids(shop) != before
}

test "rosin comes back with every grain, its stop-out, and the grip that it had left" {
  var shop = Workshop(30, 20)
  steps: u8 = each(0, 40)
  for action in [
    Action.use(:needle, 101, 200),
    :enter(:biting),
    :wait(40),
    :enter(:drawing),
    :lay(:coarse_rosin, 1),
    :use(:brush, 0, 0),
    :use(:needle, 120, 9),
    :enter(:biting),
    :wait(steps),
  ] {
    act(edit shop, action)
  }

  restored = restore(read(of(shop)), [])
  expect grids(restored) == grids(shop) and grids(shop).1.any(cover => cover.resist.grip > 0)
  expect restored.plate.laid == ground.Laid { ground: :coarse_rosin, is_dipped: steps > 0 }
}
