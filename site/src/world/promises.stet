// What `World.obey` promises, by subject. `was` is the world as the order found it, and `now` is
// as the order left it.
part of world

// ## The person's work

// Their work only goes by an order that says what it costs.
spec fn keeps_work(order: Order, now: World, was: World) -> Bool {
  if loss_from(order, was.stake, was.shop.plate.laid) is none {
    keeps_plate(now, was) and keeps_new_lines(now, was) and keeps_worked_ground(now, was)
  }
}

spec fn keeps_plate(now: World, was: World) -> Bool {
  if was.stake != :nothing {
    Workshop.take_new_plate never called and now.stake != :nothing
  }
}

spec fn keeps_new_lines(now: World, was: World) -> Bool {
  if was.stake == :unbitten_lines and was.shop.stage.is_covered { now.shop.stage.is_covered }
}

// A ground counts as worked until it's gone. It isn't replaced, or taken off before its rosin has
// been dipped.
spec fn keeps_worked_ground(now: World, was: World) -> Bool {
  laid = was.shop.plate.laid
  if is_worked(was.stake) and was.shop.stage.is_covered {
    Plate.lay_ground never called
      and (is_worked(now.stake) or not now.shop.stage.is_covered)
      and (now.shop.stage.is_covered or laid.ground == :wax or laid.is_dipped)
  }
}

// ## What makes the plate theirs

spec fn hands_over_plate(order: Order, now: World, was: World) -> Bool {
  drawing_works_ground(order, now, was)
    and lays_ground_at_draw(order, now, was)
    and burnishing_takes_over(order, now, was)
}

// A ground that they've used a tool on counts as worked.
spec fn drawing_works_ground(order: Order, now: World, was: World) -> Bool {
  if order is :touch(Touch { is_pressed: true, tool, .. })
      and is_used(tool, :drawing)
      and was.shop.stage == :drawing
      and not was.scene.is_browsing() {
    is_worked(now.stake)
  }
}

// A ground can be laid at Draw and nowhere else, and that makes the plate the person's.
spec fn lays_ground_at_draw(order: Order, now: World, was: World) -> Bool {
  if order is :lay(kind, _) {
    if was.shop.stage == :drawing {
      now.shop.plate.laid.ground == kind and now.stake == :some_work and not now.etcher.is_busy()
    } else {
      Plate.lay_ground never called
    }
  }
}

// Pressing the burnisher at Wipe takes over from the etcher, and makes the plate the person's.
spec fn burnishing_takes_over(order: Order, now: World, was: World) -> Bool {
  if order is :touch(Touch { is_pressed: true, tool: :burnisher, .. })
      and was.shop.stage == :inking
      and not was.scene.is_browsing() {
    now.stake != :nothing and not now.etcher.is_busy()
  }
}

// ## The etcher's jobs

// A job that the person asked for goes on, unless they take the plate or give it another job. A
// demonstration sets the timer itself, so it can't go on with the person's time.
spec fn lets_job_go_on(order: Order, now: World, was: World) -> Bool {
  takes_plate = order is :take_over
    | :touch(Touch { is_pressed: true, .. })
    | :enter(_)
    | :lay(_, _)
    | :new_plate
  gives_job = order is :sketch | :wipe | :demonstrate
  (was.is_demonstrating or takes_plate or gives_job or identical(now.etcher, was.etcher))
    and if order is :set_timer(steps) { now.shop.timer == steps and not now.is_demonstrating }
}

// ## Looking at prints

// Any print can be looked at, except during a dip. Going there and back changes nothing.
spec fn browses_freely(order: Order, now: World, was: World) -> Bool {
  is_shown = if order is :browse(k) and k < was.shop.prints.size and was.shop.stage != :biting {
    now.scene.is_browsing() and now.scene.viewing() == :print(k)
  }

  is_shown
    and (order != :go_back or not now.scene.is_browsing())
    and if order is :browse(_) | :go_back and was.made.is_empty() { is_undisturbed(now, was) }
}
