import shading { vec2 }
import ./copper { Cell }
import ./ink { Amount, Ink }
import ./wax { Wax }

// A blank plate, with nobody at work on it.
fn blank(width: Int, height: Int) -> World {
  World { shop: Workshop(width, height), scene: Scene(), picture_seed: 0 }
}

fn pass_steps(edit world: World, steps: Int) {
  for _ in 0..steps { world.advance(1.0 / steps_per_second) }
}

// The keys' aim is used, since it doesn't depend on the shape of a screen.
fn touch_at(edit world: World, tool: Tool, x: F32, y: F32, is_pressed: Bool) {
  world.obey(:touch(Touch { aim: :moved(vec2(x, y) - world.scene.focus), tool, is_pressed }))
}

fn scratch(edit world: World, x: F32) {
  touch_at(edit world, :needle, x, -5, true)
  touch_at(edit world, :needle, x, 20, true)
  touch_at(edit world, :needle, x, 20, false)
}

test "a plate is the person's once they scratch it, and its lines are at stake until a dip" {
  var world = blank(8, 6)
  touch_at(edit world, :needle, 3, 3, false)
  expect world.status().stake == :nothing
  scratch(edit world, 3)
  expect world.status().stake == :unbitten_lines
  world.obey(:enter(:biting))
  pass_steps(edit world, 30)
  expect world.status().stake == :some_work and world.shop.plate.cells.at(3, 3).depth() > 0
}

fn pull_print(edit world: World) {
  world.obey(:enter(:inking))
  pass_steps(edit world, 45)
  world.obey(:enter(:printing))
}

// Everything of the plate's and the prints' that could be changed.
fn contents(world: World) -> (List<Cell>, List<Wax>, List<Ink>, List<List<Amount>>, Status) {
  (
    world.shop.plate.cells.cells.items(),
    world.shop.plate.wax.cells.items(),
    world.shop.inks.cells.items(),
    world.shop.prints.map(print => print.ink.cells.items().map(it => it)),
    world.status(),
  )
}

test "whatever was going on, it goes on just the same after a look at the prints" {
  (order, tool): (Order, Tool) = each(
    (:enter(:drawing), :scraper),
    (:enter(:inking), :rag),
    (:show(:beside_plate), :needle),
    (:wipe, :roller),
    (:sketch, :scraper),
    (:demonstrate, :scraper),
  )

  endings = [false, true].map(is_looking => {
    var world = blank(8, 6)
    pull_print(edit world)
    if order == :enter(:inking) { world.obey(:new_plate) }
    if order == :wipe { world.obey(:enter(:inking)) }
    world.obey(order)
    pass_steps(edit world, 2)
    if is_looking {
      world.obey(:browse(0))
      for x in [0, 7] { touch_at(edit world, tool, F32(x), 3, true) }
      pass_steps(edit world, 100)
      expect world.status().is_browsing and world.status().viewing == :print(0)
      world.obey(:go_back)
    }

    pass_steps(edit world, 20)
    contents(world)
  })

  expect endings[0] == endings[1]
}

test "prints can't be looked at if there are none, or during a dip" {
  var world = blank(8, 6)
  world.obey(:browse(0))
  expect not world.status().is_browsing
  pull_print(edit world)
  world.obey(:enter(:biting))
  world.obey(:browse(0))
  expect not world.status().is_browsing
}

test "an order that needs the plate ends a look at the prints" {
  var world = blank(8, 6)
  pull_print(edit world)
  world.obey(:browse(0))
  world.obey(:enter(:biting))
  pass_steps(edit world, 10)
  expect not world.status().is_browsing and world.status().dip == 10
}

test "a time that's chosen during a sketch is the time of the next dip" {
  var world = blank(8, 6)
  world.obey(:sketch)
  pass_steps(edit world, 60)
  world.obey(:set_timer(600))
  pass_steps(edit world, 240)
  world.obey(:enter(:biting))
  pass_steps(edit world, 700)
  expect world.status().dips == [600]
}

test "a sketch is finished just the same if a time is chosen meanwhile" {
  set_time_limit(3m)
  drawings = [false, true].map(is_time_chosen => {
    var world = blank(720, 540)
    world.obey(:sketch)
    pass_steps(edit world, 60)
    if is_time_chosen { world.obey(:set_timer(600)) }
    while world.etcher.is_busy() { pass_steps(edit world, 1) }
    expect world.shop.timer == if is_time_chosen { 600 } else { 300 }
    world.shop.plate.wax.cells.items().map(wax => wax.opening)
  })

  expect drawings[0].count(opening => opening > 0) > 10_000
  expect drawings[0].count(it => it > 0) == drawings[1].count(it => it > 0)
  expect drawings[0] == drawings[1]
}
