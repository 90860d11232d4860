// What the tests of the world's parts share. They're beside those parts, in world/.
import shading { vec2 }
import ./copper { Cell }
import ./ink { Amount, Ink }
import ./tests/helpers/small_plate { total_copper }
import ./cover { Cover }

// A blank plate, with nobody at work on it.
fn blank(width: Int, height: Int) -> World {
  World { shop: Workshop(width, height), scene: Scene(), picture_seed: 0 }
}

fn pass_steps(edit world: World, steps: Int) {
  for _ in 0..steps { world.advance(1.0 / steps_per_second) }
}

// The keys' aim is used, since it doesn't depend on the shape of a screen.
fn touch_at(edit world: World, tool: Tool, x: F32, y: F32, is_pressed: Bool) {
  world.obey(:touch(Touch { aim: :moved(vec2(x, y) - world.scene.focus), tool, is_pressed }))
}

fn scratch(edit world: World, x: F32) {
  touch_at(edit world, :needle, x, -5, true)
  touch_at(edit world, :needle, x, 20, true)
  touch_at(edit world, :needle, x, 20, false)
}

fn pull_print(edit world: World) {
  world.obey(:enter(:inking))
  pass_steps(edit world, 45)
  world.obey(:enter(:printing))
}

// Everything of the plate's and the prints' that could be changed.
fn contents(world: World) -> (List<Cell>, List<Cover>, List<Ink>, List<List<Amount>>, Status) {
  (
    world.shop.plate.cells.cells.items(),
    world.shop.plate.covers.cells.items(),
    world.shop.inks.cells.items(),
    world.shop.prints.map(print => print.ink.cells.items().map(it => it)),
    world.status(),
  )
}

// ## A sitting, in which the GPU may be lost

type Deed =
  | use(Tool, u8)
  | enter(Stage)
  | lay(Ground, u8)
  | print
  | set_timer(u8)
  | new_plate
  | wipe
  | browse
  | wait(u8)
  | leave_alone
  | lose_gpu

type Deeds = List<Deed> where it.size <= 16

// What has to come back. A plate in the bath counts as lifted out.
data State {
  cells: List<Cell>,
  covers: List<Cover>,
  inks: List<Ink>,
  stage: Stage,
  dips: List<Size>,
  timer: Size?,
  laid: Laid,
}

fn state_of(world: World) -> State? {
  (cells, covers, inks, _, status) = contents(world)
  if status.stake == :nothing { return none }
  stage = if status.stage == :biting { Stage.drawing } else { status.stage }
  dips = if status.dip > 0 { status.dips + [status.dip] } else { status.dips }
  State { cells, covers, inks, stage, dips, timer: status.timer, laid: status.laid }
}

fn own_prints(world: World) -> List<List<Amount>> {
  var inks = List<List<Amount>>()
  for print in world.shop.prints {
    if print.maker == :person { inks.push(print.ink.cells.items()) }
  }

  inks
}

// A world, what the page has kept of it, and the moments that it would be fair to go back to.
data Sitting {
  world: World,
  plate: (Kept, Stake)? = none,
  prints: List<KeptPrint> = [],
  fair: List<State?> = [none],
  frames_alone: Int = 0,
  backups: Int = 0,
}

// Does what the page does in a tenth of a second, once the orders are obeyed.
fn Sitting.frame(edit self) {
  if @world.is_backup_due(true) {
    if @world.backlog.has_print { @prints = @world.read_prints() }
    @plate = @world.back_up().map(((taken, stake)) => (backup.read(taken), stake))
    @backups += 1
  }

  @world.advance(0)
  status = @world.status()
  if status.stage == :biting and status.dip == 0 and status.stake != :nothing { @fair.clear() }
  @fair.push(state_of(@world))
  @world.advance(0.1)
  @frames_alone += 1
  @fair.push(state_of(@world))

  // The plate may go on changing by itself, and then the last two seconds will do.
  if @frames_alone >= 20 and status.stage != :biting and @fair.size > 40 {
    @fair.remove_range(0, @fair.size - 40)
  }
}

fn Sitting.lose_gpu(edit self) {
  prints = own_prints(@world)
  @world = match @plate {
    some((plate, stake)) => World.restored(0, @prints, plate, stake)
    none => World { ..blank(8, 6), shop: Workshop(8, 6, prints: backup.restore_prints(@prints)) }
  }

  expect own_prints(@world) == prints and @fair.has(state_of(@world))
  expect total_copper(@world.shop.plate.cells.cells.items()) == 48 * 60_000
  @fair = [state_of(@world)]
}

fn Sitting.act(edit self, deed: Deed) {
  match deed {
    :use(tool, x) => {
      for y in [0, 5] { touch_at(edit @world, tool, F32(x % 8), F32(y), true) }
      touch_at(edit @world, tool, F32(x % 8), 5, false)
    }
    :enter(stage) => @world.obey(:enter(stage))
    :lay(kind, seed) => @world.obey(:lay(kind, seed))
    :print => for stage in [Stage.inking, :printing] { @world.obey(:enter(stage)) }
    :set_timer(steps) => @world.obey(:set_timer(steps))
    :new_plate => @world.obey(:new_plate)
    :wipe => @world.obey(:wipe)
    :browse => @world.obey(:browse(0))
    :wait(frames) => for _ in 1..frames % 32 { @frame() }
    :leave_alone => for _ in 0..130 { @frame() }
    :lose_gpu => @lose_gpu()
  }

  if deed is not :wait(_) | :leave_alone { @frames_alone = 0 }
  @frame()
}

// Some deeds that many tests begin with.
const paint = Deed.use(:brush, 3)
const draw_line = Deed.use(:needle, 3)
const dust = Deed.lay(:fine_rosin, 1)
const short_dip: List<Deed> = [:enter(:biting), :wait(3), :enter(:drawing)]
