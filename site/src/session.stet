// The page's state. It runs the world on each frame, passes it orders and keeps its status.
import browser
import gpu
import graphics
import router
import shading { Vec2, vec2 }
import widgets/dialog
import ./ground { Ground }
import ./keeper
import ./look/surface { Surface }
import ./scales { Reading, Weight }
import ./strokes { Brush, Tool }
import ./workshop { is_used }
import ./world { Status }
import ./world/asking { loss_from, may_cost_work }
import ./world/orders { Aim, Order, Touch }

pub var has_gpu: Bool? = none
pub var is_brought_back = false
pub var status = Status {}
pub var reading: Reading? = none
pub var brush = Brush.medium

var bench_canvas: HTMLCanvasElement? = none
var loupe_canvas: HTMLCanvasElement? = none
var print_canvas: HTMLCanvasElement? = none
var wants_print = false
var orders: List<Order> = []
var is_status_behind = false
var chosen_tool = Tool.needle
var grip: Grip? = none
var pointer_in_window = Vec2.zero()
var held_keys = Set<Text>()

// The pointer that's down keeps the tool that it began with, even if the timer ends a dip under it.
data Grip { pointer: Int, tool: Tool }

// The space bar grips a tool as a pointer does. Browsers give no real pointer this number.
const space_bar = -1

// An arrow key moves this many cells, or one with Shift.
const stride: F32 = 6

table arrow(key: Str) -> Vec2? {
  "ArrowLeft"  => vec2(-1, 0)
  "ArrowRight" => vec2(1, 0)
  "ArrowUp"    => vec2(0, -1)
  "ArrowDown"  => vec2(0, 1)
  else         => none
}

pub live tools = Tool.all.filter(it => is_used(it, @status.stage))

live own_tool = if @tools.has(@chosen_tool) {
  @chosen_tool
} else {
  @tools.first() else Tool.needle
}

// The tool that the panel shows as chosen, and that a press would use.
pub live tool = @status.etchers_tool else @own_tool

live reach: F32? = match @tool {
  :brush => @brush.radius()
  :burnisher => @tool.radius
  else => none
}

pub fn show_bench_on(canvas: HTMLCanvasElement) { @bench_canvas = canvas }

pub fn show_loupe_on(canvas: HTMLCanvasElement) { @loupe_canvas = canvas }

pub fn draw_prints_on(canvas: HTMLCanvasElement) { @print_canvas = canvas }

pub fn save_print() { @wants_print = @has_gpu == true }

pub fn choose(choice: Tool) {
  @chosen_tool = choice
  order(:take_over)
}

pub fn choose_brush(choice: Brush) {
  @brush = choice
  choose(:brush)
}

pub fn lay(ground: Ground) { order(:lay(ground, u32(Random.below(1 << 32)))) }

pub fn go_back() {
  if not @status.is_browsing { return }
  order(:go_back)
  Window.focus("prints")
}

pub action order(wish: Order) {
  overlap if running

  if @has_gpu != true { return }

  // A stroke that was made since the last frame is work too.
  if @is_status_behind and may_cost_work(wish) { await until not @is_status_behind }

  if loss_from(wish, @status.stake, @status.laid) is some(loss) {
    is_agreed =
      await dialog.confirm(loss.question, loss.detail, accept: loss.answer, is_destructive: true)
    if not is_agreed { return }

    // The GPU may have gone while the question was open.
    await until @has_gpu == true
  }

  send(wish)
}

fn send(wish: Order) {
  @orders.push(wish)
  if is_stroke(wish) { @is_status_behind = true }
}

fn is_stroke(wish: Order) -> Bool { wish is :touch(Touch { is_pressed: true, .. }) }

// Only the first finger draws, or a second would be joined to it by a line.
pub fn press(event: PointerEvent) {
  if @grip?.pointer == event.id { lift_tool() }
  if event.button == 0 and @grip is none { press_tool(event.id) }
  point(event)
}

pub fn release(event: PointerEvent) {
  if @grip?.pointer == event.id { @grip = none }
  point(event)
}

pub fn point(event: PointerEvent) {
  // A browser can be made to open a menu without telling the page, and then hide the release.
  buttons = browser.event_of(event.handle)?.as<MouseEvent>()?.buttons
  if @grip?.pointer == event.id and buttons == 0 { lift_tool() }

  if is_gripped_by_other(event.id) { return }

  // This goes by the window, since the page may have scrolled.
  in_window = vec2(F32(event.client_x), F32(event.client_y))
  travel = in_window - replace(edit @pointer_in_window, in_window)
  size = vec2(F32(max(event.width, 1.0)), F32(max(event.height, 1.0)))
  uv = vec2(F32(event.x), F32(event.y)) / size
  touch(event.id, :pointed(uv, travel / size, size.x / size.y))
}

// Two arrows that are held together move along a slant.
pub fn press_key(event: KeyEvent) {
  if event.ctrl or event.alt or event.meta { return }
  if event.key == " " {
    event.prevent_default()
    if @grip is none { press_tool(space_bar) }
    touch(space_bar, :moved(Vec2.zero()))
  } else if arrow(event.key) is not none {
    event.prevent_default()
    @held_keys.add(event.key)
    var way = Vec2.zero()
    for key in @held_keys { way += arrow(key) else continue }
    touch(space_bar, :moved(if event.shift { way } else { way * stride }))
  }
}

pub fn release_key(key: Str) {
  _ = @held_keys.swap_remove(key)
  if key == " " and @grip?.pointer == space_bar { lift_tool() }
}

// A menu hides the release of any button or key. A finger that has only paused gets no menu.
pub fn open_menu(event: PointerEvent) {
  if event.touch {
    event.prevent_default()
  } else {
    lift_tool()
    @held_keys.clear()
  }
}

// A tool that's taken from the etcher stays chosen, or the next stroke would be with another.
fn press_tool(pointer: Int) {
  if @tool != @own_tool and not @status.is_browsing { @chosen_tool = @tool }
  @grip = Grip { pointer, tool: @tool }
}

fn lift_tool() {
  @grip = none
  touch(space_bar, :moved(Vec2.zero()))
}

// A key that's let go after the bench has lost the focus is never reported.
pub fn release_keys() {
  release_key(" ")
  @held_keys.clear()
  order(:look_away)
}

fn is_gripped_by_other(pointer: Int) -> Bool { @grip is some(grip) and grip.pointer != pointer }

fn touch(pointer: Int, aim: Aim) {
  if is_gripped_by_other(pointer) { return }
  order(:touch(Touch {
    aim,
    tool: @grip?.tool else @tool,
    is_pressed: @grip is not none,
    brush: @brush,
  }))
}

// The pause keeps the figures slow enough to read.
action read_scales(take rows: gpu.Buffer<Weight>) {
  skip if running

  @reading = scales.reading(await rows.read())
  await sleep(400ms)
}

// Drawing is only sent to the GPU once the frame is over.
action download(canvas: HTMLCanvasElement) {
  overlap if running

  _ = await Window.next_frame()
  picture = await canvas.blob("image/png") else return
  Files.download(File([picture], "etching.png"))
}

task guard_work {
  run while @status.stake != :nothing or @status.has_own_prints

  await router.ask_before_leaving("Leave your plate and your prints? They won't be kept.")
}

// A browser may take its GPU away, as after a long sleep, and then have none for a while.
task find_gpu {
  loop {
    @has_gpu = await gpu.start()
    if @has_gpu == true {
      await gpu.lost()
      @has_gpu = none

      // A read from a lost GPU never ends, and orders for the old world may not suit the new.
      read_scales.stop()
      keeper.stop_reading()
      (@orders, @wants_print) = ([], false)
    }

    await sleep(2s)
  }
}

// A hidden tab gets no frames, and its last strokes still have to be kept.
fn next_frame_or_hiding() -> F64? {
  await race(
    () => some(await Window.next_frame()),
    () => {
      await Window.wait_for(["visibilitychange"])
      none
    },
  )
}

task play {
  run while @has_gpu == true and @bench_canvas is some(canvas) and @loupe_canvas is some(loupe)

  // Seeds that are multiples of three draw the windmill, which makes a good first sight.
  var world = keeper.bring_back(3 * Random.below(1_000_000))
  (@status, @is_brought_back) = (world.status(), keeper.has_work)
  surface = Surface()
  var last_frame = await Window.next_frame()
  loop {
    frame = await next_frame_or_hiding()
    for wish in replace(edit @orders, []) {
      if wish is not :look_away | :touch(Touch { is_pressed: false, .. }) {
        @is_brought_back = false
      }

      world.obey(wish)
    }

    await keeper.keep_up_with(edit world)
    now = frame else continue
    world.advance(F32((now - last_frame) / 1000.0))
    last_frame = now
    (@status, @is_status_behind) = (world.status(), @orders.any(is_stroke))
    if not read_scales.running { read_scales(world.weigh()) }

    graphics.resize_to_display(canvas)
    graphics.resize_to_display(loupe)
    world.draw(surface, @reach, canvas, loupe)
    if replace(edit @wants_print, false) and @print_canvas is some(sheet) {
      world.draw_print(sheet)
      download(sheet)
    }
  }
}
