// What passes between the page and the world. Orders go in, once the person has agreed to any loss,
// and the world's status comes out.
import browser
import gpu
import router
import widgets/dialog
import ../ground { Ground }
import ../world { Status }
import ../world/asking { loss_from, may_cost_work }
import ../world/orders { Order, Touch }

// This is none while the page is looking for one.
pub var has_gpu: Bool? = none
pub var status = Status {}

// Orders wait here for the next frame, so the status may not take in the latest strokes.
var waiting: List<Order> = []
var is_status_behind = false

// ## Giving orders

pub action order(wish: Order) {
  overlap if running

  if @has_gpu != true { return }

  // A stroke that was made since the last frame is work too.
  if @is_status_behind and may_cost_work(wish) { await until not @is_status_behind }

  if loss_from(wish, @status.stake, @status.laid) is some(loss) {
    is_agreed =
      await dialog.confirm(loss.question, loss.detail, accept: loss.answer, is_destructive: true)
    if not is_agreed { return }

    // The GPU may have gone while the question was open.
    await until @has_gpu == true
  }

  send(wish)
}

fn send(wish: Order) {
  @waiting.push(wish)
  if is_stroke(wish) { @is_status_behind = true }
}

fn is_stroke(wish: Order) -> Bool { wish is :touch(Touch { is_pressed: true, .. }) }

pub fn lay(ground: Ground) { order(:lay(ground, u32(Random.below(1 << 32)))) }

pub fn go_back() {
  if not @status.is_browsing { return }
  order(:go_back)
  Window.focus("prints")
}

task guard_work {
  run while @status.stake != :nothing or @status.has_own_prints

  await router.ask_before_leaving("Leave your plate and your prints? They won't be kept.")
}

// ## For frames.stet, which runs the world

pub fn start_gpu() -> Bool {
  @has_gpu = await gpu.start()
  @has_gpu == true
}

// Orders for the old world may not suit the new.
pub fn lose_gpu() { (@has_gpu, @waiting) = (none, []) }

pub fn begin_with(first: Status) { @status = first }

pub fn take_orders() -> List<Order> { replace(edit @waiting, []) }

pub fn catch_up(latest: Status) {
  (@status, @is_status_behind) = (latest, @waiting.any(is_stroke))
}
