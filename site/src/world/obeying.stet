// What each order does.
part of world

pub fn World.obey(edit self, order: Order) {
  // Before a stage ends, the plate gets all the strokes that the person has made, and no others.
  claim if order is :enter(_) { Workshop.work.calls.size == 1 and @made.is_empty() }
  claim before Workshop.work(_, strokes) {
    order is not :enter(_) or identical(strokes, old @made[..])
  }

  claim before Workshop.enter(_, _, _) { Workshop.work called }

  // The person's plate, and their lines in its ground, only go by an order that says what it costs.
  spec is_safe = loss_from(order, old @stake, old @shop.plate.laid) is none
  claim if is_safe and old @stake != :nothing {
    Workshop.take_new_plate never called and @stake != :nothing
  }

  claim if is_safe and old @stake == :unbitten_lines and old @shop.stage.is_covered {
    @shop.stage.is_covered
  }

  // A ground that they've used a tool on counts as worked until it's gone. It's only replaced, or
  // taken off before its rosin has been dipped, by an order that says so.
  claim if order is :touch(Touch { is_pressed: true, tool, .. })
      and is_used(tool, :drawing)
      and old @shop.stage == :drawing
      and not old @scene.is_browsing() {
    is_worked(@stake)
  }

  claim if is_safe and is_worked(old @stake) and old @shop.stage.is_covered {
    Plate.lay_ground never called
      and (is_worked(@stake) or not @shop.stage.is_covered)
      and (@shop.stage.is_covered
        or old @shop.plate.laid.ground == :wax
        or old @shop.plate.laid.is_dipped)
  }

  // A ground can be laid at Draw and nowhere else, and that makes the plate the person's.
  claim if order is :lay(kind, _) and old @shop.stage == :drawing {
    @shop.plate.laid.ground == kind and @stake == :some_work and not @etcher.is_busy()
  }

  claim if order is :lay(_, _) and old @shop.stage != :drawing { Plate.lay_ground never called }

  // Pressing the burnisher at Wipe takes over from the etcher, and makes the plate the person's.
  claim if order is :touch(Touch { is_pressed: true, tool: :burnisher, .. })
      and old @shop.stage == :inking
      and not old @scene.is_browsing() {
    @stake != :nothing and not @etcher.is_busy()
  }

  // A job that the person asked for goes on, unless they take the plate or give it another job.
  spec takes_plate = order is :take_over
    | :touch(Touch { is_pressed: true, .. })
    | :enter(_)
    | :lay(_, _)
    | :new_plate
  claim if not old @is_demonstrating
      and not takes_plate
      and order is not :sketch | :wipe | :demonstrate {
    identical(@etcher, old @etcher)
  }

  // A demonstration sets the timer itself, so it can't go on with the person's time.
  claim if order is :set_timer(steps) { @shop.timer == steps and not @is_demonstrating }

  // Any print can be looked at, except during a dip. Going there and back changes nothing.
  claim if order is :browse(k) and k < old @shop.prints.size and old @shop.stage != :biting {
    @scene.is_browsing() and @scene.viewing() == :print(k)
  }

  claim if order is :go_back { not @scene.is_browsing() }
  claim if order is :browse(_) | :go_back and old @made.is_empty() {
    is_undisturbed(self, old self)
  }

  if @scene.is_browsing() and order is :touch(touch) {
    @scene.focus = @place_of(touch.aim)
    return
  }

  if order is not :touch(_) | :look_away | :browse(_) { @scene.go_back() }

  // Strokes are gathered, since each batch costs a pass over the plate.
  if order is not :touch(_) { @finish_strokes() }

  if stops_etcher(order, @is_demonstrating) {
    (@etcher, @is_demonstrating) = (Etcher.idle(), false)
  }

  match order {
    :touch(touch) => @follow(touch)
    :look_away => {
      @scene.focus = @last_worked
      if not @is_hand_taken() { @scene.put_down() }
    }
    :take_over | :go_back => {}
    :enter(stage) => @enter(stage)
    :lay(kind, seed) => @lay(kind, seed)
    :new_plate => @take_new_plate()
    :set_timer(steps) => {
      @shop.timer = steps
      @backlog.note_change()
    }
    :show(viewing) => @scene.show(viewing)
    :browse(print) => @browse(print)
    :sketch => @etcher = Etcher.sketching(@begin_picture())
    :wipe => @etcher = Etcher.wiping()
    :demonstrate => @demonstrate(percent_drawn: 0)
  }
}

fn World.enter(edit self, stage: Stage) {
  proved require not @is_demonstrating

  before = @shop.stage
  @shop.enter(stage)
  if @shop.stage == before { return }
  if stage == :biting { @backlog.note_dip(@stake) }
  if stage == :printing { @backlog.note_print() }
  @set_stake(asking.after_entering(stage, @stake))
}

fn World.lay(edit self, kind: Ground, seed: u32) {
  proved require not @is_demonstrating

  if @shop.stage != :drawing { return }
  @shop.lay_ground(kind, seed)
  @set_stake(:some_work)
}

fn World.browse(edit self, print: Size) {
  proved require @made.is_empty()

  if not can_browse(@shop.stage, @shop.prints.size) or print >= @shop.prints.size { return }
  @scene.browse(print)
  @scene.put_down()
  @held_at = none
}
