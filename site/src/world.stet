// Joins the workshop to the person who works in it, and to the scene that shows it.
import browser
import gpu
import shading { Vec2 }
import ./etcher { Etcher }
import ./pictures/windmill
import ./look/bench
import ./look/scene { Scene, Viewing }
import ./pictures/picture { Picture }
import ./scales { Weight }
import ./strokes { Stroke, Tool }
import ./workshop { Stage, Workshop, steps_per_second }

// Where the pointer is, from (0, 0) to (1, 1) across a picture whose shape is `aspect`.
pub data Touch { uv: Vec2, aspect: F32, tool: Tool, is_pressed: Bool }

// What the person can ask for.
pub type Order =
  | touch(Touch)
  | look_away
  | enter(Stage)
  | new_plate
  | sketch
  | set_timer(Size?)
  | show(Viewing)

// What the page says about the world. Times are in steps, and `dip` is the one that's under way.
pub data Status {
  stage: Stage = :drawing,
  dip: Size = 0,
  dips: List<Size> = [],
  timer: Size? = none,
  print_count: Size = 0,
  viewing: Viewing = :beside_plate,
}

// `held_at` is where the person's tool is pressed down, and `unspent` is the time that's too short
// for a step.
pub type World {
  shop: Workshop,
  scene: Scene,
  etcher: Etcher = Etcher.idle(),
  pictures_drawn: Int = 0,
  held_at: Vec2? = none,
  last_worked: Vec2 = bench.plate.center,
  made: List<Stroke> = [],
  unspent: F32 = 0,
}

pub fn World.new() -> World {
  World { shop: Workshop(bench.plate_width, bench.plate_height), scene: Scene() }
}

pub fn World.obey(edit self, order: Order) {
  // Strokes are gathered, since each batch costs a pass over the plate.
  if order is not :touch(_) { @finish_strokes() }

  // The etcher steps aside as soon as the person does anything more than point.
  if order is not :look_away | :touch(Touch { is_pressed: false, .. }) { @etcher = Etcher.idle() }
  match order {
    :touch(touch) => @follow(touch)
    :look_away => @scene.focus = @last_worked
    :enter(stage) => @shop.enter(stage)
    :show(viewing) => @scene.show(viewing)
    :set_timer(steps) => @shop.timer = steps
    :new_plate => @shop.take_new_plate()
    :sketch => {
      @shop.take_new_plate()
      @etcher = Etcher.sketching(@next_picture())
    }
  }
}

fn World.next_picture(edit self) -> Picture {
  @pictures_drawn += 1
  picture = windmill.draw(@pictures_drawn)
  (@last_worked, @scene.focus) = (picture.detail, picture.detail)
  picture
}

fn World.follow(edit self, touch: Touch) {
  at = @scene.place_at(touch.uv, touch.aspect)
  @scene.focus = at
  if touch.is_pressed {
    @made.push(touch.tool.stroke(@held_at else at, at))
    @last_worked = at
  }

  @held_at = if touch.is_pressed { at } else { none }
}

fn World.finish_strokes(edit self) {
  @shop.work(@made)
  @made.clear()
}

// Steps are all the same length. A slow GPU gets only a few in each frame, so its dips take longer.
pub fn World.advance(edit self, seconds: F32) {
  @finish_strokes()
  @unspent = min(@unspent + seconds * steps_per_second, 4)
  while @unspent >= 1 {
    @etcher.step(edit @shop)
    @shop.step()
    @unspent -= 1
  }

  @scene.follow(@shop, (F32(@shop.age) + @unspent) / steps_per_second, seconds)
}

pub fn World.status(self) -> Status {
  Status {
    stage: @shop.stage,
    dip: if @shop.stage == :biting { @shop.age } else { 0 },
    dips: @shop.dips,
    timer: @shop.timer,
    print_count: @shop.prints.size,
    viewing: @scene.viewing(),
  }
}

pub fn World.weigh(self) -> gpu.Buffer<Weight> { scales.weigh_rows(@shop.plate.cells) }

pub fn World.draw(self, canvas: HTMLCanvasElement, loupe: HTMLCanvasElement) {
  @scene.draw(@shop, canvas, loupe)
}
