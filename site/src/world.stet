// Joins the workshop to whoever is working in it, and to the scene that shows it.
import browser
import gpu
import shading { Vec2 }
import ./backup { Kept, KeptPrint, Taken }
import ./copper { adds_up }
import ./etcher { Etcher }
import ./ground { Ground, Laid }
import ./look/bench
import ./look/scene { Scene, Viewing }
import ./look/surface { Surface }
import ./pictures/picture { Picture }
import ./pictures/subjects
import ./plate { Plate }
import ./press { made_by }
import ./scales { Weight }
import ./strokes { Stroke, Tool }
import ./workshop { Stage, Workshop, is_used, steps_per_second }
import ./world/asking { Stake, is_worked, loss_from }
import ./world/backlog { Backlog }
import ./world/orders { Aim, Order, Touch, can_browse, stops_etcher }

// What the page says about the world. Times are in steps, and `dip` is the one that's under way.
pub data Status {
  stage: Stage = :drawing,
  stake: Stake = :nothing,
  laid: Laid = Laid {},
  dip: Size = 0,
  dips: List<Size> = [],
  timer: Size? = none,
  print_count: Size = 0,
  has_own_prints: Bool = false,
  viewing: Viewing = :beside_plate,
  is_browsing: Bool = false,
  is_demonstrating: Bool = false,
  caption: Text = "",
  etchers_tool: Tool? = none,
}

// `held_at` is where the person's tool is pressed down, and `made` has its latest strokes.
// `unspent` is the part of a step that has passed.
pub type World {
  shop: Workshop,
  scene: Scene,
  etcher: Etcher = Etcher.idle(),
  is_demonstrating: Bool = false,
  stake: Stake = :nothing,
  picture_seed: Int,
  held_at: Vec2? = none,
  last_worked: Vec2 = bench.plate.center,
  made: List<Stroke> = [],
  unspent: F32 = 0,
  pub readonly backlog: Backlog = Backlog(),
}
  // A demonstration goes on from plate to plate, so it's never on one of the person's.
  claim not @is_demonstrating or @stake == :nothing
  claim @is_demonstrating or @etcher.only_uses_tools()

  // The page only reaches the plate by these methods, so nothing that they call can lose copper.
  claim every method {
    if adds_up(old @shop.plate.cells) { adds_up(@shop.plate.cells) }
  }

  // While the person looks at the prints, no tool, etcher or roller changes them or the plate.
  claim not @scene.is_browsing() or @made.is_empty()
  claim every pub method {
    if old @scene.is_browsing() and @scene.is_browsing() { is_undisturbed(self, old self) }
  }

  // No change to the person's plate or prints goes unnoticed until the next backup.
  claim every pub method except [back_up] { is_noted(self, old self) }

spec fn is_noted(now: World, before: World) -> Bool {
  now.backlog.includes(before.backlog)
    and (not now.backlog.is_empty() or is_same_work(now, before))
    and (now.backlog.has_print or has_same_prints(now, before))
}

spec fn has_same_prints(now: World, before: World) -> Bool {
  identical(made_by(now.shop.prints, :person), made_by(before.shop.prints, :person))
}

spec fn is_same_work(now: World, before: World) -> Bool {
  identical(now.shop.plate, before.shop.plate)
    and identical(now.shop.inks, before.shop.inks)
    and now.shop.stage == before.shop.stage
    and now.shop.dips == before.shop.dips
    and now.shop.timer == before.shop.timer
    and now.shop.rolled == before.shop.rolled
    and now.stake == before.stake
}

spec fn is_undisturbed(now: World, before: World) -> Bool {
  identical(now.shop, before.shop)
    and identical(now.etcher, before.etcher)
    and now.stake == before.stake
    and now.is_demonstrating == before.is_demonstrating
}

// The etcher is found well into a first drawing.
pub fn World.new(seed: Int, prints: [KeptPrint]) -> World {
  claim adds_up(result.shop.plate.cells) and backup.are_copies(prints, result.shop.prints)

  var world = World {
    shop: Workshop(bench.plate_width, bench.plate_height, prints: backup.restore_prints(prints)),
    scene: Scene(),
    picture_seed: seed,
  }

  world.demonstrate(percent_drawn: 70)
  world
}

// The person's plate is as it was at a backup, and nobody is at work on it.
pub fn World.restored(seed: Int, prints: [KeptPrint], plate: Kept, stake: Stake) -> World {
  claim backup.has_grids(plate.cells, plate.covers, plate.inks, result.shop)
    and result.stake == stake
  claim backup.are_copies(prints, result.shop.prints) and not result.etcher.is_busy()

  shop = backup.restore(plate, backup.restore_prints(prints))
  World { shop, scene: Scene(), picture_seed: seed, stake }
}

// ## Orders

pub fn World.obey(edit self, order: Order) {
  // Before a stage ends, the plate gets all the strokes that the person has made, and no others.
  claim if order is :enter(_) { Workshop.work.calls.size == 1 and @made.is_empty() }
  claim before Workshop.work(_, strokes) {
    order is not :enter(_) or identical(strokes, old @made[..])
  }

  claim before Workshop.enter(_, _, _) { Workshop.work called }

  // The person's plate, and their lines in its ground, only go by an order that says what it costs.
  spec is_safe = loss_from(order, old @stake, old @shop.plate.laid) is none
  claim if is_safe and old @stake != :nothing {
    Workshop.take_new_plate never called and @stake != :nothing
  }

  claim if is_safe and old @stake == :unbitten_lines and old @shop.stage.is_covered {
    @shop.stage.is_covered
  }

  // A ground that they've used a tool on counts as worked until it's gone. It's only replaced, or
  // taken off before its rosin has been dipped, by an order that says so.
  claim if order is :touch(Touch { is_pressed: true, tool, .. })
      and is_used(tool, :drawing)
      and old @shop.stage == :drawing
      and not old @scene.is_browsing() {
    is_worked(@stake)
  }

  claim if is_safe and is_worked(old @stake) and old @shop.stage.is_covered {
    Plate.lay_ground never called
      and (is_worked(@stake) or not @shop.stage.is_covered)
      and (@shop.stage.is_covered
        or old @shop.plate.laid.ground == :wax
        or old @shop.plate.laid.is_dipped)
  }

  // A ground can be laid at Draw and nowhere else, and that makes the plate the person's.
  claim if order is :lay(kind, _) and old @shop.stage == :drawing {
    @shop.plate.laid.ground == kind and @stake == :some_work and not @etcher.is_busy()
  }

  claim if order is :lay(_, _) and old @shop.stage != :drawing { Plate.lay_ground never called }

  // Pressing the burnisher at Wipe takes over from the etcher, and makes the plate the person's.
  claim if order is :touch(Touch { is_pressed: true, tool: :burnisher, .. })
      and old @shop.stage == :inking
      and not old @scene.is_browsing() {
    @stake != :nothing and not @etcher.is_busy()
  }

  // A job that the person asked for goes on, unless they take the plate or give it another job.
  spec takes_plate = order is :take_over
    | :touch(Touch { is_pressed: true, .. })
    | :enter(_)
    | :lay(_, _)
    | :new_plate
  claim if not old @is_demonstrating
      and not takes_plate
      and order is not :sketch | :wipe | :demonstrate {
    identical(@etcher, old @etcher)
  }

  // A demonstration sets the timer itself, so it can't go on with the person's time.
  claim if order is :set_timer(steps) { @shop.timer == steps and not @is_demonstrating }

  // Any print can be looked at, except during a dip. Going there and back changes nothing.
  claim if order is :browse(k) and k < old @shop.prints.size and old @shop.stage != :biting {
    @scene.is_browsing() and @scene.viewing() == :print(k)
  }

  claim if order is :go_back { not @scene.is_browsing() }
  claim if order is :browse(_) | :go_back and old @made.is_empty() {
    is_undisturbed(self, old self)
  }

  if @scene.is_browsing() and order is :touch(touch) {
    @scene.focus = @place_of(touch.aim)
    return
  }

  if order is not :touch(_) | :look_away | :browse(_) { @scene.go_back() }

  // Strokes are gathered, since each batch costs a pass over the plate.
  if order is not :touch(_) { @finish_strokes() }

  if stops_etcher(order, @is_demonstrating) {
    (@etcher, @is_demonstrating) = (Etcher.idle(), false)
  }

  match order {
    :touch(touch) => @follow(touch)
    :look_away => {
      @scene.focus = @last_worked
      if not @is_hand_taken() { @scene.put_down() }
    }
    :take_over | :go_back => {}
    :enter(stage) => @enter(stage)
    :lay(kind, seed) => @lay(kind, seed)
    :new_plate => @take_new_plate()
    :set_timer(steps) => {
      @shop.timer = steps
      @backlog.note_change()
    }
    :show(viewing) => @scene.show(viewing)
    :browse(print) => @browse(print)
    :sketch => @etcher = Etcher.sketching(@begin_picture())
    :wipe => @etcher = Etcher.wiping()
    :demonstrate => @demonstrate(percent_drawn: 0)
  }
}

fn World.place_of(self, aim: Aim) -> Vec2 {
  match aim {
    :pointed(uv, _, aspect) => @scene.place_at(uv, aspect)
    :moved(cells) => @scene.place_from_focus(cells)
  }
}

// Where a move began, if the tool was already down. The plate may have slid under the pointer since
// its last move, and that's no part of a stroke.
fn World.start_of(self, aim: Aim) -> Vec2? {
  held_at = try @held_at
  match aim {
    :pointed(uv, travel, aspect) => @scene.place_at(uv - travel, aspect)
    :moved(_) => held_at
  }
}

fn World.follow(edit self, touch: Touch) {
  proved require not (touch.is_pressed and @is_demonstrating) and not @scene.is_browsing()

  at = @place_of(touch.aim)
  @scene.focus = at
  if not @is_hand_taken() { @scene.hold(touch.tool, at) }
  if touch.is_pressed {
    from = @start_of(touch.aim)
    if from != at { @made.push(touch.stroke(from else at, at)) }
    @last_worked = at
    if is_used(touch.tool, @shop.stage) {
      @set_stake(asking.after_using(touch.tool, @stake))
      @backlog.note_stroke()
    }
  }

  @held_at = if touch.is_pressed { at } else { none }
}

fn World.enter(edit self, stage: Stage) {
  proved require not @is_demonstrating

  before = @shop.stage
  @shop.enter(stage)
  if @shop.stage == before { return }
  if stage == :biting { @backlog.note_dip(@stake) }
  if stage == :printing { @backlog.note_print() }
  @set_stake(asking.after_entering(stage, @stake))
}

fn World.lay(edit self, kind: Ground, seed: u32) {
  proved require not @is_demonstrating

  if @shop.stage != :drawing { return }
  @shop.lay_ground(kind, seed)
  @set_stake(:some_work)
}

fn World.set_stake(edit self, stake: Stake) {
  proved require not @is_demonstrating or stake == :nothing

  if @stake == :nothing or stake == :nothing {
    @backlog.note_swap()
  } else {
    @backlog.note_change()
  }

  @stake = stake
}

fn World.browse(edit self, print: Size) {
  proved require @made.is_empty()

  if not can_browse(@shop.stage, @shop.prints.size) or print >= @shop.prints.size { return }
  @scene.browse(print)
  @scene.put_down()
  @held_at = none
}

fn World.take_new_plate(edit self) {
  @shop.take_new_plate()
  @set_stake(:nothing)
}

fn World.finish_strokes(edit self) {
  claim is_noted(self, old self)

  if not @made.is_empty() { @backlog.note_change() }
  @shop.work(@made)
  @made.clear()
}

// Whether the tool that's shown is someone else's, and not the person's.
fn World.is_hand_taken(self) -> Bool { @etcher.is_busy() or @shop.is_rolling() }

fn World.demonstrate(edit self, percent_drawn: Int) {
  claim @backlog.has_swap
    and @backlog.includes(old @backlog)
    and identical(@shop.prints, old @shop.prints)

  picture = @begin_picture()
  head_start = picture.lines.size * percent_drawn / 100
  @shop.work(picture.lines[..head_start])
  (@etcher, @is_demonstrating) = (Etcher.demonstrating(picture, head_start), true)
}

fn World.begin_picture(edit self) -> Picture {
  @take_new_plate()
  picture = subjects.draw(@picture_seed)
  @picture_seed += 1
  (@last_worked, @scene.focus) = (picture.detail, picture.detail)
  picture
}

// ## Time

// Steps are all the same length. A slow GPU gets only a few in each frame, so its dips take longer.
pub fn World.advance(edit self, elapsed: F32) {
  // Time alone takes neither the person's plate, nor its ground, nor their prints.
  claim if old @stake != :nothing {
    Workshop.take_new_plate never called
      and Workshop.lay_ground never called
      and @stake == old @stake
  }

  claim identical(made_by(@shop.prints, :person), made_by(old @shop.prints, :person))

  // A hidden tab gets no frames, so the gap is limited.
  seconds = min(elapsed, 0.25)
  @backlog.rest(elapsed)
  if not @scene.is_browsing() { @run_workshop(seconds) }
  stage_time = (F32(@shop.age) + @unspent) / steps_per_second
  @scene.follow(@shop, stage_time, seconds, is_tool_down: @held_at is not none)
}

fn World.run_workshop(edit self, seconds: F32) {
  claim is_noted(self, old self) and has_same_prints(self, old self)

  @finish_strokes()
  was_hand_taken = @is_hand_taken()
  @unspent = min(@unspent + seconds * steps_per_second, 4)
  while @unspent >= 1 {
    invariant is_noted(self, old self) and has_same_prints(self, old self)
    invariant old @stake == :nothing or (@stake == old @stake and not @is_demonstrating)

    if @is_demonstrating and not @etcher.is_busy() { @demonstrate(percent_drawn: 0) }
    @step()
    @unspent -= 1
  }

  if @is_hand_taken() and @shop.hand is some(stroke) {
    @scene.chase(stroke.tool, stroke.to, seconds)
  } else if was_hand_taken {
    @scene.put_down()
  }
}

fn World.step(edit self) {
  claim is_noted(self, old self) and has_same_prints(self, old self)

  if @is_hand_taken() or @shop.stage == :biting { @backlog.note_change() }
  @etcher.step(edit @shop)
  @shop.step()
}

// ## Backups

pub fn World.is_backup_due(self, is_visible: Bool) -> Bool {
  @backlog.is_due(@shop.stage, is_visible)
}

// Gives none if the plate isn't the person's.
pub fn World.back_up(edit self) -> (Taken, Stake)? {
  claim (result is none) == (@stake == :nothing) and @made.is_empty()
  claim if result is some((plate, stake)) {
    stake != :nothing
      and backup.has_grids(plate.cells.items(), plate.covers.items(), plate.inks.items(), @shop)
  }

  @finish_strokes()
  @backlog.clear()
  if @stake == :nothing { return none }
  is_dip_beginning = @shop.stage == :biting and @shop.age == 0
  (backup.of(@shop), @backlog.stake_to_keep(@stake, is_dip_beginning))
}

pub fn World.read_prints(self) -> List<KeptPrint> { await backup.read_prints(@shop.prints) }

// ## What's seen

pub fn World.status(self) -> Status {
  Status {
    stage: @shop.stage,
    stake: @stake,
    laid: @shop.plate.laid,
    dip: if @shop.stage == :biting { @shop.age } else { 0 },
    dips: @shop.dips,
    timer: @shop.timer,
    print_count: @shop.prints.size,
    has_own_prints: @shop.prints.any(print => print.maker == :person),
    viewing: @scene.viewing(),
    is_browsing: @scene.is_browsing(),
    is_demonstrating: @is_demonstrating,
    caption: @etcher.caption,
    etchers_tool: if @etcher.is_busy() { @shop.hand?.tool } else { none },
  }
}

pub fn World.weigh(self) -> gpu.Buffer<Weight> { scales.weigh_rows(@shop.plate.cells) }

// `reach` is the radius of the ring that shows what the person's tool would cover, if it has one.
pub fn World.draw(
  self,
  surface: Surface,
  reach: F32?,
  canvas: HTMLCanvasElement,
  loupe: HTMLCanvasElement,
) {
  is_free = not @is_hand_taken() and not @scene.is_browsing()
  @scene.draw(@shop, surface, if is_free { reach } else { none }, canvas, loupe)
}

pub fn World.draw_print(self, canvas: HTMLCanvasElement) { @scene.draw_print(@shop, canvas) }
