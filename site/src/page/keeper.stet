// Keeps the person's work outside the GPU, which a browser may take away at any time.
import ../backup { Kept, KeptPrint, Taken }
import ../world { World }
import ../world/asking { Stake }

var plate: (Kept, Stake)? = none
var prints: List<KeptPrint> = []

pub live has_work = @plate is not none or not @prints.is_empty()

// A world with whatever has been kept. If there's no plate, the etcher begins one.
pub fn bring_back(seed: Int) -> World {
  match @plate {
    some((kept, stake)) => World.restored(seed, @prints, kept, stake)
    none => World(seed, @prints)
  }
}

// A dip or a print isn't begun until it's safe, so this waits for those. Any other backup is read
// while the work goes on.
pub fn keep_up_with(edit world: World) {
  if not world.is_backup_due(Window.is_visible()) { return }
  (has_dip, has_print) = (world.backlog.has_dip, world.backlog.has_print)

  // The prints go first, so that a plate is never kept at the press without its print.
  if has_print { @prints = await world.read_prints() }
  keep_plate(world.back_up())
  if has_dip or has_print { await until not keep_plate.running }
}

// The last backup stays until the whole of the next has arrived, and a later one always wins.
action keep_plate(take latest: (Taken, Stake)?) {
  restart if running

  @plate = match latest {
    some((taken, stake)) => (await backup.read(taken), stake)
    none => none
  }
}

pub fn stop_reading() { keep_plate.stop() }
