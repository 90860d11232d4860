// What the person can tell the world to do.
import shading { Vec2 }
import ../ground { Ground }
import ../look/scene { Viewing }
import ../strokes { Brush, Stroke, Tool }
import ../workshop { Stage }

// What the person can do. `sketch`, `wipe` and `demonstrate` are jobs for the etcher. `browse`
// leaves the plate to look at a print, until `go_back` or an order that needs the plate. The seed
// of `lay` decides where rosin falls.
pub type Order =
  | touch(Touch)
  | look_away
  | take_over
  | enter(Stage)
  | lay(Ground, seed: u32)
  | new_plate
  | set_timer(Size?)
  | show(Viewing)
  | browse(Size)
  | go_back
  | sketch
  | wipe
  | demonstrate

// A pointer is somewhere from (0, 0) to (1, 1) across a picture whose shape is `aspect`, and the
// hand has just moved it by `travel`. The keys move some cells from where the loupe is.
pub type Aim = pointed(uv: Vec2, travel: Vec2, aspect: F32) | moved(cells: Vec2)

// `brush` only matters if the tool is one.
pub data Touch { aim: Aim, tool: Tool, is_pressed: Bool, brush: Brush = :medium }

pub fn Touch.stroke(self, from: Vec2, to: Vec2) -> Stroke {
  Stroke {
    tool: @tool,
    from,
    to,
    radius: if @tool == :brush { @brush.radius() } else { @tool.radius },
  }
}

// A demonstration chooses its own times and what's in view, and the etcher's other jobs don't.
pub table stops_etcher(order: Order, is_demonstrating: Bool) -> Bool {
  :look_away or :browse(_) or :go_back    | _     => false
  :touch(Touch { is_pressed: false, .. }) | _     => false
  :set_timer(_) or :show(_)               | false => false
  _                                       | _     => true
}

pub fn can_browse(stage: Stage, print_count: Size) -> Bool { stage != :biting and print_count > 0 }
