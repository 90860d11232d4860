import shading { vec2 }
import ./copper { Cell }
import ./ink { Amount, Ink }
import ./strokes { Brush }
import ./tests/helpers/small_plate { total_copper }
import ./world/asking { Loss }
import ./cover { Cover }

// A blank plate, with nobody at work on it.
fn blank(width: Int, height: Int) -> World {
  World { shop: Workshop(width, height), scene: Scene(), picture_seed: 0 }
}

fn pass_steps(edit world: World, steps: Int) {
  for _ in 0..steps { world.advance(1.0 / steps_per_second) }
}

// The keys' aim is used, since it doesn't depend on the shape of a screen.
fn touch_at(edit world: World, tool: Tool, x: F32, y: F32, is_pressed: Bool) {
  world.obey(:touch(Touch { aim: :moved(vec2(x, y) - world.scene.focus), tool, is_pressed }))
}

fn scratch(edit world: World, x: F32) {
  touch_at(edit world, :needle, x, -5, true)
  touch_at(edit world, :needle, x, 20, true)
  touch_at(edit world, :needle, x, 20, false)
}

test "a plate is the person's once they scratch it, and its lines are at stake until a dip" {
  var world = blank(8, 6)
  touch_at(edit world, :needle, 3, 3, false)
  expect world.status().stake == :nothing
  scratch(edit world, 3)
  expect world.status().stake == :unbitten_lines
  world.obey(:enter(:biting))
  pass_steps(edit world, 30)
  expect world.status().stake == :worked_ground and world.shop.plate.cells.at(3, 3).depth() > 0
}

fn pull_print(edit world: World) {
  world.obey(:enter(:inking))
  pass_steps(edit world, 45)
  world.obey(:enter(:printing))
}

// Everything of the plate's and the prints' that could be changed.
fn contents(world: World) -> (List<Cell>, List<Cover>, List<Ink>, List<List<Amount>>, Status) {
  (
    world.shop.plate.cells.cells.items(),
    world.shop.plate.covers.cells.items(),
    world.shop.inks.cells.items(),
    world.shop.prints.map(print => print.ink.cells.items().map(it => it)),
    world.status(),
  )
}

test "whatever was going on, it goes on just the same after a look at the prints" {
  (order, tool): (Order, Tool) = each(
    (:enter(:drawing), :scraper),
    (:enter(:inking), :rag),
    (:show(:beside_plate), :needle),
    (:wipe, :roller),
    (:sketch, :scraper),
    (:demonstrate, :scraper),
  )

  endings = [false, true].map(is_looking => {
    var world = blank(8, 6)
    pull_print(edit world)
    if order == :enter(:inking) { world.obey(:new_plate) }
    if order == :wipe { world.obey(:enter(:inking)) }
    world.obey(order)
    pass_steps(edit world, 2)
    if is_looking {
      world.obey(:browse(0))
      for x in [0, 7] { touch_at(edit world, tool, F32(x), 3, true) }
      pass_steps(edit world, 100)
      expect world.status().is_browsing and world.status().viewing == :print(0)
      world.obey(:go_back)
    }

    pass_steps(edit world, 20)
    contents(world)
  })

  expect endings[0] == endings[1]
}

test "prints can't be looked at if there are none, or during a dip" {
  var world = blank(8, 6)
  world.obey(:browse(0))
  expect not world.status().is_browsing
  pull_print(edit world)
  world.obey(:enter(:biting))
  world.obey(:browse(0))
  expect not world.status().is_browsing
}

test "an order that needs the plate ends a look at the prints" {
  var world = blank(8, 6)
  pull_print(edit world)
  world.obey(:browse(0))
  world.obey(:enter(:biting))
  pass_steps(edit world, 10)
  expect not world.status().is_browsing and world.status().dip == 10
}

test "a time that's chosen during a sketch is the time of the next dip" {
  var world = blank(8, 6)
  world.obey(:sketch)
  pass_steps(edit world, 60)
  world.obey(:set_timer(600))
  pass_steps(edit world, 240)
  world.obey(:enter(:biting))
  pass_steps(edit world, 700)
  expect world.status().dips == [600]
}

test "a sketch is finished just the same if a time is chosen meanwhile" {
  set_time_limit(3m)
  drawings = [false, true].map(is_time_chosen => {
    var world = blank(720, 540)
    world.obey(:sketch)
    pass_steps(edit world, 60)
    if is_time_chosen { world.obey(:set_timer(600)) }
    while world.etcher.is_busy() { pass_steps(edit world, 1) }
    expect world.shop.timer == if is_time_chosen { 600 } else { 300 }
    world.shop.plate.covers.cells.items().map(cover => cover.resist.opening)
  })

  expect drawings[0].count(opening => opening > 0) > 10_000
  expect drawings[0].count(it => it > 0) == drawings[1].count(it => it > 0)
  expect drawings[0] == drawings[1]
}

test "each brush seals a band of its own width, on any ground" {
  (brush, ground) = (Brush.all[each(0..4)], Ground.all[each(0..3)])
  var world = blank(40, 120)
  world.obey(:lay(ground, 1))
  if ground == :wax {
    world.shop.work([Stroke { ..Tool.scraper.stroke(vec2(20, 0), vec2(20, 120)), radius: 30 }])
  }

  for x in [-9, 49] {
    aim = Aim.moved(vec2(F32(x), 60) - world.scene.focus)
    world.obey(:touch(Touch { aim, tool: :brush, is_pressed: true, brush }))
  }

  world.obey(:enter(:biting))
  pass_steps(edit world, 2)
  is_safe = List.filled_by(
    120,
    y => List.filled_by(40, x => world.shop.plate.cells.at(x, y).depth()).max() == 0,
  )
  expect (is_safe.count(it => it) - [4, 12, 36, 100][Int(brush)]).abs() <= 1 and is_safe[60]
}

// ## Backups

type Deed =
  | use(Tool, u8)
  | enter(Stage)
  | lay(Ground, u8)
  | print
  | set_timer(u8)
  | new_plate
  | wipe
  | browse
  | wait(u8)
  | leave_alone
  | lose_gpu

type Deeds = List<Deed> where it.size <= 16

// What has to come back. A plate in the bath counts as lifted out.
data State {
  cells: List<Cell>,
  covers: List<Cover>,
  inks: List<Ink>,
  stage: Stage,
  dips: List<Size>,
  timer: Size?,
  laid: Laid,
}

fn state_of(world: World) -> State? {
  (cells, covers, inks, _, status) = contents(world)
  if status.stake == :nothing { return none }
  stage = if status.stage == :biting { Stage.drawing } else { status.stage }
  dips = if status.dip > 0 { status.dips + [status.dip] } else { status.dips }
  State { cells, covers, inks, stage, dips, timer: status.timer, laid: status.laid }
}

fn own_prints(world: World) -> List<List<Amount>> {
  var inks = List<List<Amount>>()
  for print in world.shop.prints {
    if print.maker == :person { inks.push(print.ink.cells.items()) }
  }

  inks
}

// A world, what the page has kept of it, and the moments that it would be fair to go back to.
data Sitting {
  world: World,
  plate: (Kept, Stake)? = none,
  prints: List<KeptPrint> = [],
  fair: List<State?> = [none],
  frames_alone: Int = 0,
  backups: Int = 0,
}

// Does what the page does in a tenth of a second, once the orders are obeyed.
fn Sitting.frame(edit self) {
  if @world.is_backup_due(true) {
    if @world.backlog.has_print { @prints = @world.read_prints() }
    @plate = @world.back_up().map(((taken, stake)) => (backup.read(taken), stake))
    @backups += 1
  }

  @world.advance(0)
  status = @world.status()
  if status.stage == :biting and status.dip == 0 and status.stake != :nothing { @fair.clear() }
  @fair.push(state_of(@world))
  @world.advance(0.1)
  @frames_alone += 1
  @fair.push(state_of(@world))

  // The plate may go on changing by itself, and then the last two seconds will do.
  if @frames_alone >= 20 and status.stage != :biting and @fair.size > 40 {
    @fair.remove_range(0, @fair.size - 40)
  }
}

fn Sitting.lose_gpu(edit self) {
  prints = own_prints(@world)
  @world = match @plate {
    some((plate, stake)) => World.restored(0, @prints, plate, stake)
    none => World { ..blank(8, 6), shop: Workshop(8, 6, prints: backup.restore_prints(@prints)) }
  }

  expect own_prints(@world) == prints and @fair.has(state_of(@world))
  expect total_copper(@world.shop.plate.cells.cells.items()) == 48 * 60_000
  @fair = [state_of(@world)]
}

fn Sitting.act(edit self, deed: Deed) {
  match deed {
    :use(tool, x) => {
      for y in [0, 5] { touch_at(edit @world, tool, F32(x % 8), F32(y), true) }
      touch_at(edit @world, tool, F32(x % 8), 5, false)
    }
    :enter(stage) => @world.obey(:enter(stage))
    :lay(kind, seed) => @world.obey(:lay(kind, seed))
    :print => for stage in [Stage.inking, :printing] { @world.obey(:enter(stage)) }
    :set_timer(steps) => @world.obey(:set_timer(steps))
    :new_plate => @world.obey(:new_plate)
    :wipe => @world.obey(:wipe)
    :browse => @world.obey(:browse(0))
    :wait(frames) => for _ in 1..frames % 32 { @frame() }
    :leave_alone => for _ in 0..130 { @frame() }
    :lose_gpu => @lose_gpu()
  }

  if deed is not :wait(_) | :leave_alone { @frames_alone = 0 }
  @frame()
}

test "whenever the GPU is lost, the prints come back, and the plate as it lately was" (
  deeds: Deeds,
) {
  var sitting = Sitting { world: blank(8, 6) }
  for deed in [Deed.use(:scraper, 3)] + deeds + [:lose_gpu] { sitting.act(deed) }
}

test "nothing is backed up while a line is drawn or bitten, or while nothing changes" {
  var sitting = Sitting { world: blank(8, 6) }
  for x in 0..50 { sitting.act(:use(:needle, u8(x))) }
  expect sitting.backups == 1

  sitting.act(:enter(:biting))
  for _ in 0..9 { sitting.act(:wait(10)) }
  expect sitting.backups == 2 and sitting.world.status().stage == :biting

  for _ in 0..9 { sitting.act(:wait(10)) }
  expect sitting.backups == 3
}

test "a line is unbitten again if its dip is undone, and only then" {
  (deeds, stake): (List<Deed>, Stake) = each(
    ([:enter(:biting), :wait(5)], :unbitten_lines),
    ([:set_timer(9), :enter(:biting), :wait(25)], :worked_ground),
    ([:enter(:biting), :enter(:drawing), :enter(:biting)], :worked_ground),
    ([:enter(:inking), :enter(:biting)], :some_work),
  )

  var sitting = Sitting { world: blank(8, 6) }
  for deed in [Deed.use(:needle, 3)] + deeds + [:lose_gpu] { sitting.act(deed) }
  expect sitting.world.status().stake == stake and sitting.world.status().stage == :drawing
}

test "a plate that's thrown away doesn't come back, even if the next is drawn on without a pause" {
  var sitting = Sitting { world: blank(8, 6) }
  for deed in [Deed.use(:scraper, 3), :wait(25)] { sitting.act(deed) }
  sitting.world.obey(:new_plate)
  for _ in 0..20 { sitting.act(:use(:needle, 0)) }
  sitting.act(:lose_gpu)
  expect sitting.world.shop.plate.covers.at(7, 3).resist.opening == 0
}

test "the person's prints come back in their order, without the etcher's" {
  var sitting = Sitting { world: blank(8, 6) }
  for k in 0..8 {
    for deed in [Deed.enter(:inking), :wait(15), :use(:rag, u8(k))] { sitting.act(deed) }
    if k == 4 { sitting.world.shop.enter(:printing, maker: :etcher) } else { sitting.act(:print) }
  }

  expect sitting.world.status().print_count == 7 and Set.of(own_prints(sitting.world)).size == 6
  sitting.act(:lose_gpu)
  expect sitting.world.status().print_count == 6
}

// ## Grounds

// What the page would ask before Wipe, and before a new ground.
fn questions(world: World) -> List<Loss?> {
  status = world.status()
  [Order.enter(:inking), :lay(:wax, 0)].map(order => loss_from(order, status.stake, status.laid))
}

const paint = Deed.use(:brush, 3)
const draw_line = Deed.use(:needle, 3)
const dust = Deed.lay(:fine_rosin, 1)
const short_dip: List<Deed> = [:enter(:biting), :wait(3), :enter(:drawing)]

test "the page asks about a ground just when it should, before a lost GPU and after it" {
  (deeds, expected): (List<Deed>, List<Loss?>) = each(
    ([dust], [none, none]),
    ([dust, :lay(:coarse_rosin, 2)], [none, none]),
    ([dust, paint], [:new_rosin, :old_ground]),
    ([dust, draw_line], [:rosin_lines, :old_ground]),
    ([dust, paint] + short_dip, [none, :old_ground]),
    ([dust] + short_dip, [none, none]),
    ([dust] + short_dip + [paint], [none, :old_ground]),
    ([dust] + short_dip + [draw_line, paint], [:rosin_lines, :old_ground]),
    ([dust, :enter(:biting), :use(:feather, 3), :enter(:drawing)], [none, none]),
    ([draw_line] + short_dip + [dust, paint], [:new_rosin, :old_ground]),
    ([paint], [none, :old_ground]),
    ([draw_line] + short_dip, [none, :old_ground]),
    ([draw_line, :lay(:wax, 0)], [none, none]),
    ([dust, paint, :enter(:inking), :use(:rag, 3), :enter(:drawing)], [none, none]),
  )

  var sitting = Sitting { world: blank(8, 6) }
  for deed in deeds + [:wait(25)] { sitting.act(deed) }
  expect questions(sitting.world) == expected and sitting.world.status().stake != :nothing
  sitting.act(:lose_gpu)
  expect questions(sitting.world) == expected
}

test "rosin has never been dipped if its only dip is undone" {
  var sitting = Sitting { world: blank(8, 6) }
  for deed in [dust, paint, :enter(:biting), :wait(5), :lose_gpu] { sitting.act(deed) }
  expect questions(sitting.world) == [:new_rosin, :old_ground]
}

test "whatever is done, a new ground is asked about just when a tool has been on the old one" (
  deeds: Deeds,
) {
  var sitting = Sitting { world: blank(8, 6) }, is_worked = false
  for deed in deeds.filter(it => it is not :lose_gpu | :leave_alone | :browse) {
    is_at_draw = sitting.world.status().stage == :drawing
    match deed {
      :use(:needle | :comb | :roulette | :scraper | :brush, _) if is_at_draw => is_worked = true
      :lay(_, _) if is_at_draw => is_worked = false
      :new_plate | :enter(:inking) | :print => is_worked = false
      else => {}
    }

    sitting.act(deed)
    expect (questions(sitting.world)[1] == :old_ground) == is_worked
  }
}

test "laying a ground takes over from the etcher, and a sketch brings wax again" {
  var world = blank(8, 6)
  world.obey(each(:sketch, :demonstrate))
  pass_steps(edit world, 5)
  world.obey(:lay(:coarse_rosin, 1))
  expect not world.etcher.is_busy() and not world.status().is_demonstrating
  expect world.status().stake == :some_work and world.status().laid.ground == :coarse_rosin
  world.obey(:sketch)
  expect world.status().laid.ground == :wax
}

test "no ground is laid during a dip, and the old one still counts as worked" {
  var sitting = Sitting { world: blank(8, 6) }
  for deed in [dust, paint, :enter(:biting), :lay(:wax, 0)] { sitting.act(deed) }
  status = sitting.world.status()
  expect status.laid.ground == :fine_rosin and status.stake == :worked_ground
}

// ## The burnisher

fn metals(world: World) -> List<Int> { contents(world).0.map(cell => Int(cell.metal)) }

test "burnishing takes over from the etcher, and makes the plate the person's" {
  var world = blank(8, 6)
  world.obey(:demonstrate)
  world.shop.enter(:inking, maker: :etcher)
  if each(false, true) { world.obey(:wipe) }
  expect world.etcher.is_busy() and world.status().stake == :nothing
  for y in [0, 5] { touch_at(edit world, :burnisher, 3, F32(y), true) }
  status = world.status()
  expect not world.etcher.is_busy() and not status.is_demonstrating
  expect loss_from(:new_plate, status.stake, status.laid) == :whole_plate
  expect loss_from(:enter(:drawing), status.stake, status.laid) is none
}

test "what's burnished outlasts the GPU, a wiping, new ink and a new ground" {
  var sitting = Sitting { world: blank(8, 6) }
  for deed in [draw_line] + short_dip + [:print, :enter(:inking), :wait(31)] { sitting.act(deed) }
  bitten = metals(sitting.world)
  for deed in [Deed.use(:burnisher, 3), :wait(20)] { sitting.act(deed) }
  burnished = metals(sitting.world)
  expect burnished != bitten
  for deed in [Deed.lose_gpu, :wipe, :leave_alone, :use(:roller, 3), :enter(:drawing), dust] {
    sitting.act(deed)
    expect metals(sitting.world) == burnished
  }
}

// ## Only the person's own movement makes a stroke

// What can happen while a pointer is down, since the keyboard or another finger can press buttons.
type Upset = enter(Stage) | show_print | show_both | browse | go_back | wait(u8) | nudge

type Upsets = List<Upset> where it.size <= 10

// A thousandth of the picture, which is under two cells in the widest view.
const nudge = vec2(0.001, 0)

fn hold(edit world: World, tool: Tool, uv: Vec2) {
  world.obey(:touch(Touch { aim: :pointed(uv, nudge, 1.25), tool, is_pressed: true }))
}

test "however the view moves under a held pointer, no stroke is longer than the hand's own move" (
  tool: Tool,
  upsets: Upsets,
) {
  var world = blank(8, 6), uv = vec2(0.5, 0.5)
  pull_print(edit world)
  pass_steps(edit world, 120)
  hold(edit world, tool, uv)
  for upset in upsets + [:wait(9), :nudge] {
    match upset {
      :enter(stage) => world.obey(:enter(stage))
      :show_print => world.obey(:show(:print(0)))
      :show_both => world.obey(:show(:beside_plate))
      :browse => world.obey(:browse(0))
      :go_back => world.obey(:go_back)
      :wait(steps) => pass_steps(edit world, steps % 32)
      :nudge => {
        uv += nudge
        hold(edit world, tool, uv)
      }
    }

    expect world.made.all(stroke => stroke.length() < 2)
  }
}

test "the view waits while a tool is on the plate, so a line that's begun early is unbroken" {
  var world = blank(8, 6)
  pull_print(edit world)
  pass_steps(edit world, 180)
  world.obey(:enter(:drawing))
  pass_steps(edit world, 15)
  hold(edit world, :needle, vec2(0.5, 0.5))
  pressed_at = world.made[0].to
  pass_steps(edit world, 60)
  hold(edit world, :needle, vec2(0.5, 0.5) + nudge)
  expect pressed_at.x > 400 and (world.made[0].from - pressed_at).length() < 0.01

  touch_at(edit world, :needle, 3, 3, false)
  pass_steps(edit world, 60)
  expect (world.scene.place_at(vec2(0.5, 0.5), 1.25) - bench.plate.center).length() < 1
}
