import ./asking { Loss }

// ## Looking at prints

test "whatever was going on, it goes on just the same after a look at the prints" {
  (order, tool): (Order, Tool) = each(
    (:enter(:drawing), :scraper),
    (:enter(:inking), :rag),
    (:show(:beside_plate), :needle),
    (:wipe, :roller),
    (:sketch, :scraper),
    (:demonstrate, :scraper),
  )

  endings = [false, true].map(is_looking => {
    var world = blank(8, 6)
    pull_print(edit world)
    if order == :enter(:inking) { world.obey(:new_plate) }
    if order == :wipe { world.obey(:enter(:inking)) }
    world.obey(order)
    pass_steps(edit world, 2)
    if is_looking {
      world.obey(:browse(0))
      for x in [0, 7] { touch_at(edit world, tool, F32(x), 3, true) }
      pass_steps(edit world, 100)
      expect world.status().is_browsing and world.status().viewing == :print(0)
      world.obey(:go_back)
    }

    pass_steps(edit world, 20)
    contents(world)
  })

  expect endings[0] == endings[1]
}

test "prints can't be looked at if there are none, or during a dip" {
  var world = blank(8, 6)
  world.obey(:browse(0))
  expect not world.status().is_browsing
  pull_print(edit world)
  world.obey(:enter(:biting))
  world.obey(:browse(0))
  expect not world.status().is_browsing
}

test "an order that needs the plate ends a look at the prints" {
  var world = blank(8, 6)
  pull_print(edit world)
  world.obey(:browse(0))
  world.obey(:enter(:biting))
  pass_steps(edit world, 10)
  expect not world.status().is_browsing and world.status().dip == 10
}

// ## The etcher's jobs

test "a time that's chosen during a sketch is the time of the next dip" {
  var world = blank(8, 6)
  world.obey(:sketch)
  pass_steps(edit world, 60)
  world.obey(:set_timer(600))
  pass_steps(edit world, 240)
  world.obey(:enter(:biting))
  pass_steps(edit world, 700)
  expect world.status().dips == [600]
}

test "a sketch is finished just the same if a time is chosen meanwhile" {
  set_time_limit(3m)
  drawings = [false, true].map(is_time_chosen => {
    var world = blank(720, 540)
    world.obey(:sketch)
    pass_steps(edit world, 60)
    if is_time_chosen { world.obey(:set_timer(600)) }
    while world.etcher.is_busy() { pass_steps(edit world, 1) }
    expect world.shop.timer == if is_time_chosen { 600 } else { 300 }
    world.shop.plate.covers.cells.items().map(cover => cover.resist.opening)
  })

  expect drawings[0].count(opening => opening > 0) > 10_000
  expect drawings[0].count(it => it > 0) == drawings[1].count(it => it > 0)
  expect drawings[0] == drawings[1]
}

test "laying a ground takes over from the etcher, and a sketch brings wax again" {
  var world = blank(8, 6)
  world.obey(each(:sketch, :demonstrate))
  pass_steps(edit world, 5)
  world.obey(:lay(:coarse_rosin, 1))
  expect not world.etcher.is_busy() and not world.status().is_demonstrating
  expect world.status().stake == :some_work and world.status().laid.ground == :coarse_rosin
  world.obey(:sketch)
  expect world.status().laid.ground == :wax
}

test "burnishing takes over from the etcher, and makes the plate the person's" {
  var world = blank(8, 6)
  world.obey(:demonstrate)
  world.shop.enter(:inking, maker: :etcher)
  if each(false, true) { world.obey(:wipe) }
  expect world.etcher.is_busy() and world.status().stake == :nothing
  for y in [0, 5] { touch_at(edit world, :burnisher, 3, F32(y), true) }
  status = world.status()
  expect not world.etcher.is_busy() and not status.is_demonstrating
  expect loss_from(:new_plate, status.stake, status.laid) == :whole_plate
  expect loss_from(:enter(:drawing), status.stake, status.laid) is none
}

// ## What's at stake

test "a plate is the person's once they scratch it, and its lines are at stake until a dip" {
  var world = blank(8, 6)
  touch_at(edit world, :needle, 3, 3, false)
  expect world.status().stake == :nothing
  scratch(edit world, 3)
  expect world.status().stake == :unbitten_lines
  world.obey(:enter(:biting))
  pass_steps(edit world, 30)
  expect world.status().stake == :worked_ground and world.shop.plate.cells.at(3, 3).depth() > 0
}

// What the page would ask before Wipe, and before a new ground.
fn questions(world: World) -> List<Loss?> {
  status = world.status()
  [Order.enter(:inking), :lay(:wax, 0)].map(order => loss_from(order, status.stake, status.laid))
}

test "the page asks about a ground just when it should, before a lost GPU and after it" {
  (deeds, expected): (List<Deed>, List<Loss?>) = each(
    ([dust], [none, none]),
    ([dust, :lay(:coarse_rosin, 2)], [none, none]),
    ([dust, paint], [:new_rosin, :old_ground]),
    ([dust, draw_line], [:rosin_lines, :old_ground]),
    ([dust, paint] + short_dip, [none, :old_ground]),
    ([dust] + short_dip, [none, none]),
    ([dust] + short_dip + [paint], [none, :old_ground]),
    ([dust] + short_dip + [draw_line, paint], [:rosin_lines, :old_ground]),
    ([dust, :enter(:biting), :use(:feather, 3), :enter(:drawing)], [none, none]),
    ([draw_line] + short_dip + [dust, paint], [:new_rosin, :old_ground]),
    ([paint], [none, :old_ground]),
    ([draw_line] + short_dip, [none, :old_ground]),
    ([draw_line, :lay(:wax, 0)], [none, none]),
    ([dust, paint, :enter(:inking), :use(:rag, 3), :enter(:drawing)], [none, none]),
  )

  var sitting = Sitting { world: blank(8, 6) }
  for deed in deeds + [:wait(25)] { sitting.act(deed) }
  expect questions(sitting.world) == expected and sitting.world.status().stake != :nothing
  sitting.act(:lose_gpu)
  expect questions(sitting.world) == expected
}

test "rosin has never been dipped if its only dip is undone" {
  var sitting = Sitting { world: blank(8, 6) }
  for deed in [dust, paint, :enter(:biting), :wait(5), :lose_gpu] { sitting.act(deed) }
  expect questions(sitting.world) == [:new_rosin, :old_ground]
}

test "whatever is done, a new ground is asked about just when a tool has been on the old one" (
  deeds: Deeds,
) {
  var sitting = Sitting { world: blank(8, 6) }, is_worked = false
  for deed in deeds.filter(it => it is not :lose_gpu | :leave_alone | :browse) {
    is_at_draw = sitting.world.status().stage == :drawing
    match deed {
      :use(:needle | :comb | :roulette | :scraper | :brush, _) if is_at_draw => is_worked = true
      :lay(_, _) if is_at_draw => is_worked = false
      :new_plate | :enter(:inking) | :print => is_worked = false
      else => {}
    }

    sitting.act(deed)
    expect (questions(sitting.world)[1] == :old_ground) == is_worked
  }
}

test "no ground is laid during a dip, and the old one still counts as worked" {
  var sitting = Sitting { world: blank(8, 6) }
  for deed in [dust, paint, :enter(:biting), :lay(:wax, 0)] { sitting.act(deed) }
  status = sitting.world.status()
  expect status.laid.ground == :fine_rosin and status.stake == :worked_ground
}
