// The person's hand. It turns what a pointer or the keys do on the bench into touches of a tool.
import browser
import shading { Vec2, vec2 }
import ../strokes { Tool }
import ../world/orders { Aim, Touch }
import ./session
import ./toolbox

// What can hold a tool down. The keys do it with the space bar.
type Holder = pointer(Int) | keys

// A tool stays the same until it's lifted, even if the timer ends a dip under it.
data HeldTool { holder: Holder, tool: Tool }

var held: HeldTool? = none
var pointer_in_window = Vec2.zero()
var held_arrows = Set<Text>()

fn is_held_by(holder: Holder) -> Bool { @held is some(it) and it.holder == holder }

// Only the first finger draws, or a second would be joined to it by a line.
fn hold_down(holder: Holder) {
  if @held is none { @held = HeldTool { holder, tool: toolbox.pick_up() } }
}

fn may_move(holder: Holder) -> Bool { @held is none or is_held_by(holder) }

fn move_tool(aim: Aim) {
  session.order(:touch(Touch {
    aim,
    tool: @held?.tool else toolbox.tool,
    is_pressed: @held is not none,
    brush: toolbox.brush,
  }))
}

// Lifts the tool where it is, for when there's no place that a pointer was released at.
fn lift_tool() {
  @held = none
  move_tool(:moved(Vec2.zero()))
}

// ## Pointers

pub fn press(event: PointerEvent) {
  // If this pointer still holds the tool, its release was never reported.
  if is_held_by(:pointer(event.id)) { lift_tool() }
  if event.button == 0 { hold_down(:pointer(event.id)) }
  point(event)
}

pub fn release(event: PointerEvent) {
  if is_held_by(:pointer(event.id)) { @held = none }
  point(event)
}

pub fn point(event: PointerEvent) {
  // A browser can be made to open a menu without telling the page, and then hide the release.
  buttons = browser.event_of(event.handle)?.as<MouseEvent>()?.buttons
  if is_held_by(:pointer(event.id)) and buttons == 0 { lift_tool() }

  if not may_move(:pointer(event.id)) { return }

  // This goes by the window, since the page may have scrolled.
  in_window = vec2(F32(event.client_x), F32(event.client_y))
  travel = in_window - replace(edit @pointer_in_window, in_window)
  size = vec2(F32(max(event.width, 1.0)), F32(max(event.height, 1.0)))
  uv = vec2(F32(event.x), F32(event.y)) / size
  move_tool(:pointed(uv, travel / size, size.x / size.y))
}

// A menu hides the release of any button or key. A finger that has only paused gets no menu.
pub fn open_menu(event: PointerEvent) {
  if event.touch {
    event.prevent_default()
  } else {
    lift_tool()
    @held_arrows.clear()
  }
}

// ## Keys

// An arrow key moves this many cells, or one with Shift.
const stride: F32 = 6

table arrow(key: Str) -> Vec2? {
  "ArrowLeft"  => vec2(-1, 0)
  "ArrowRight" => vec2(1, 0)
  "ArrowUp"    => vec2(0, -1)
  "ArrowDown"  => vec2(0, 1)
  else         => none
}

// Two arrows that are held together move along a slant.
pub fn press_key(event: KeyEvent) {
  if event.ctrl or event.alt or event.meta { return }
  if event.key == " " {
    event.prevent_default()
    hold_down(:keys)
    move_by_keys(Vec2.zero())
  } else if arrow(event.key) is not none {
    event.prevent_default()
    @held_arrows.add(event.key)
    var way = Vec2.zero()
    for key in @held_arrows { way += arrow(key) else continue }
    move_by_keys(if event.shift { way } else { way * stride })
  }
}

fn move_by_keys(cells: Vec2) {
  if may_move(:keys) { move_tool(:moved(cells)) }
}

pub fn release_key(key: Str) {
  _ = @held_arrows.swap_remove(key)
  if key == " " and is_held_by(:keys) { lift_tool() }
}

// A key that's let go after the bench has lost the focus is never reported.
pub fn release_keys() {
  release_key(" ")
  @held_arrows.clear()
  session.order(:look_away)
}
