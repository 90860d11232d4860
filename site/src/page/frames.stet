// Runs the world on each frame, for as long as the page has a GPU.
import browser
import gpu
import graphics
import ../look/surface { Surface }
import ../world/orders { Touch }
import ./keeper
import ./ledger
import ./saving
import ./session
import ./toolbox

// From when the person's work comes back after a lost GPU, until they next do something.
pub var is_brought_back = false

var bench_canvas: HTMLCanvasElement? = none
var loupe_canvas: HTMLCanvasElement? = none

pub fn show_bench_on(canvas: HTMLCanvasElement) { @bench_canvas = canvas }

pub fn show_loupe_on(canvas: HTMLCanvasElement) { @loupe_canvas = canvas }

// A browser may take its GPU away, as after a long sleep, and then have none for a while.
task find_gpu {
  loop {
    if await session.start_gpu() {
      await gpu.lost()
      session.lose_gpu()

      // A read from a lost GPU never ends.
      ledger.stop_reading()
      keeper.stop_reading()
      saving.cancel()
    }

    await sleep(2s)
  }
}

task play {
  run while session.has_gpu == true
    and @bench_canvas is some(canvas)
    and @loupe_canvas is some(loupe)

  // Seeds that are multiples of three draw the windmill, which makes a good first sight.
  var world = keeper.bring_back(3 * Random.below(1_000_000))
  session.begin_with(world.status())
  @is_brought_back = keeper.has_work
  surface = Surface()
  var last_frame = await Window.next_frame()
  loop {
    frame = await next_frame_or_hiding()
    for wish in session.take_orders() {
      if wish is not :look_away | :touch(Touch { is_pressed: false, .. }) {
        @is_brought_back = false
      }

      world.obey(wish)
    }

    await keeper.keep_up_with(edit world)
    now = frame else continue
    world.advance(F32((now - last_frame) / 1000.0))
    last_frame = now
    session.catch_up(world.status())
    ledger.keep_up_with(world)

    graphics.resize_to_display(canvas)
    graphics.resize_to_display(loupe)
    world.draw(surface, toolbox.reach, canvas, loupe)
    saving.draw_if_wanted(world)
  }
}

// A hidden tab gets no frames, and its last strokes still have to be kept.
fn next_frame_or_hiding() -> F64? {
  await race(
    () => some(await Window.next_frame()),
    () => {
      await Window.wait_for(["visibilitychange"])
      none
    },
  )
}
