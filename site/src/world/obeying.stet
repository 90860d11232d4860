// What each order does. promises.stet spells out what `obey` promises.
part of world

pub fn World.obey(edit self, order: Order) {
  claim keeps_work(order, self, old self)
  claim hands_over_plate(order, self, old self)
  claim lets_job_go_on(order, self, old self)
  claim browses_freely(order, self, old self)

  // Before a stage ends, the plate gets all the strokes that the person has made, and no others.
  claim if order is :enter(_) { Workshop.work.calls.size == 1 and @made.is_empty() }
  claim before Workshop.enter(_, _, _) { Workshop.work called }
  claim before Workshop.work(_, strokes) {
    order is not :enter(_) or identical(strokes, old @made[..])
  }

  if @scene.is_browsing() and order is :touch(touch) {
    @scene.focus = @place_of(touch.aim)
    return
  }

  if order is not :touch(_) | :look_away | :browse(_) { @scene.go_back() }

  // Strokes are gathered, since each batch costs a pass over the plate.
  if order is not :touch(_) { @finish_strokes() }

  if stops_etcher(order, @is_demonstrating) {
    (@etcher, @is_demonstrating) = (Etcher.idle(), false)
  }

  match order {
    :touch(touch) => @follow(touch)
    :look_away => {
      @scene.focus = @last_worked
      if not @is_hand_taken() { @scene.put_down() }
    }
    :take_over | :go_back => {}
    :enter(stage) => @enter(stage)
    :lay(kind, seed) => @lay(kind, seed)
    :new_plate => @take_new_plate()
    :set_timer(steps) => {
      @shop.timer = steps
      @backlog.note_change()
    }
    :show(viewing) => @scene.show(viewing)
    :browse(print) => @browse(print)
    :sketch => @etcher = Etcher.sketching(@begin_picture())
    :wipe => @etcher = Etcher.wiping()
    :demonstrate => @demonstrate(percent_drawn: 0)
  }
}

fn World.enter(edit self, stage: Stage) {
  proved require not @is_demonstrating

  before = @shop.stage
  @shop.enter(stage)
  if @shop.stage == before { return }
  if stage == :biting { @backlog.note_dip(@stake) }
  if stage == :printing { @backlog.note_print() }
  @set_stake(asking.after_entering(stage, @stake))
}

fn World.lay(edit self, kind: Ground, seed: u32) {
  proved require not @is_demonstrating

  if @shop.stage != :drawing { return }
  @shop.lay_ground(kind, seed)
  @set_stake(:some_work)
}

fn World.browse(edit self, print: Size) {
  proved require @made.is_empty()

  if not can_browse(@shop.stage, @shop.prints.size) or print >= @shop.prints.size { return }
  @scene.browse(print)
  @scene.put_down()
  @held_at = none
}
