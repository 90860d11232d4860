// Joins the workshop to whoever is working in it, and to the scene that shows it. Its parts, and
// the rules that it follows, are in world/.
import browser
import gpu
import shading { Vec2 }
import ./backup { Kept, KeptPrint, Taken }
import ./copper { adds_up }
import ./etcher { Etcher }
import ./ground { Ground, Laid }
import ./look/bench
import ./look/scene { Scene, Viewing }
import ./look/surface { Surface }
import ./pictures/picture { Picture }
import ./pictures/subjects
import ./plate { Plate }
import ./press { made_by }
import ./scales { Weight }
import ./strokes { Stroke, Tool }
import ./workshop { Stage, Workshop, is_used, steps_per_second }
import ./world/asking { Stake, is_worked, loss_from }
import ./world/backlog { Backlog }
import ./world/orders { Aim, Order, Touch, can_browse, stops_etcher }

part world/backups, world/clock, world/display, world/obeying, world/promises, world/touches

// `held_at` is where the person's tool is pressed down, and `made` has its latest strokes.
// `unspent` is the part of a step that has passed.
pub type World {
  shop: Workshop,
  scene: Scene,
  etcher: Etcher = Etcher.idle(),
  is_demonstrating: Bool = false,
  stake: Stake = :nothing,
  picture_seed: Int,
  held_at: Vec2? = none,
  last_worked: Vec2 = bench.plate.center,
  made: List<Stroke> = [],
  unspent: F32 = 0,
  pub readonly backlog: Backlog = Backlog(),
}
  // A demonstration goes on from plate to plate, so it's never on one of the person's.
  claim not @is_demonstrating or @stake == :nothing
  claim @is_demonstrating or @etcher.only_uses_tools()

  // The page only reaches the plate by these methods, so nothing that they call can lose copper.
  claim every method {
    if adds_up(old @shop.plate.cells) { adds_up(@shop.plate.cells) }
  }

  // While the person looks at the prints, no tool, etcher or roller changes them or the plate.
  claim not @scene.is_browsing() or @made.is_empty()
  claim every pub method {
    if old @scene.is_browsing() and @scene.is_browsing() { is_undisturbed(self, old self) }
  }

  // No change to the person's plate or prints goes unnoticed until the next backup.
  claim every method except [back_up] { is_noted(self, old self) }

spec fn is_undisturbed(now: World, before: World) -> Bool {
  identical(now.shop, before.shop)
    and identical(now.etcher, before.etcher)
    and now.stake == before.stake
    and now.is_demonstrating == before.is_demonstrating
}

// The etcher is found well into a first drawing.
pub fn World.new(seed: Int, prints: [KeptPrint]) -> World {
  claim adds_up(result.shop.plate.cells) and backup.are_copies(prints, result.shop.prints)

  var world = World {
    shop: Workshop(bench.plate_width, bench.plate_height, prints: backup.restore_prints(prints)),
    scene: Scene(),
    picture_seed: seed,
  }

  world.demonstrate(percent_drawn: 70)
  world
}

fn World.set_stake(edit self, stake: Stake) {
  proved require not @is_demonstrating or stake == :nothing

  if @stake == :nothing or stake == :nothing {
    @backlog.note_swap()
  } else {
    @backlog.note_change()
  }

  @stake = stake
}

fn World.take_new_plate(edit self) {
  @shop.take_new_plate()
  @set_stake(:nothing)
}

// Whether the tool that's shown is someone else's, and not the person's.
fn World.is_hand_taken(self) -> Bool { @etcher.is_busy() or @shop.is_rolling() }

fn World.demonstrate(edit self, percent_drawn: Int) {
  claim @backlog.has_swap and identical(@shop.prints, old @shop.prints)

  picture = @begin_picture()
  head_start = picture.lines.size * percent_drawn / 100
  @shop.work(picture.lines[..head_start])
  (@etcher, @is_demonstrating) = (Etcher.demonstrating(picture, head_start), true)
}

fn World.begin_picture(edit self) -> Picture {
  claim @stake == :nothing and @backlog.has_swap and identical(@shop.prints, old @shop.prints)

  @take_new_plate()
  picture = subjects.draw(@picture_seed)
  @picture_seed += 1
  (@last_worked, @scene.focus) = (picture.detail, picture.detail)
  picture
}
