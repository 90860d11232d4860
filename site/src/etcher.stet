// An etcher who works in the workshop with the same tools that a person has.
import math { tau }
import shading { Vec2, cos, sin, vec2 }
import ./ground { Ground }
import ./look/bench { plate }
import ./pictures/painting { Painting }
import ./pictures/picture { Picture }
import ./press { made_by }
import ./strokes { Stroke, Tool }
import ./workshop { Stage, Workshop, rolling_steps, steps_per_second }

// Each cue takes one step.
type Cue =
  | work(List<Stroke>)
  | rest
  | say(Text)
  | enter(Stage)
  | dip(steps: Size)
  | lay(Ground, seed: u32)

pub type Etcher { cues: Deque<Cue> = Deque(), pub readonly caption: Text = "" }

pub fn Etcher.idle() -> Etcher { Etcher {} }

pub fn Etcher.sketching(picture: Picture) -> Etcher {
  var etcher = Etcher {}
  etcher.plan_strokes(picture.lines, 8)
  etcher
}

pub fn Etcher.wiping() -> Etcher {
  var etcher = Etcher {}
  etcher.plan_wiping()
  etcher
}

// Takes a picture all the way to a print. `head_start` is how many of its lines are already drawn.
pub fn Etcher.demonstrating(picture: Picture, head_start: Size) -> Etcher {
  var etcher = Etcher {}
  etcher.say("A needle scratches through the wax, and bares the copper.")
  lines = picture.lines[head_start..]
  etcher.plan_strokes(lines, 2 + 16 * lines.size / picture.lines.size)
  etcher.rest(1)
  etcher.plan_biting(picture)
  if picture.aquatint is some(painting) {
    etcher.plan_aquatint(painting)
    etcher.say("The rosin comes off, and ink is rolled into every groove and pit.")
  } else {
    etcher.say("The wax comes off, and ink is rolled into every groove.")
  }

  etcher.cues.push_back(:enter(:inking))
  etcher.rest(1 + rolling_steps.ceil_div(steps_per_second))
  etcher.say("The rag takes what it can reach. Deep, fine grooves keep their ink.")
  etcher.plan_wiping()
  etcher.rest(2)

  etcher.say("Damp paper is pressed into the grooves, and comes away with their mirror image.")
  etcher.cues.push_back(:enter(:printing))
  etcher.rest(18)
  etcher
}

// A sketch or a wiping neither changes the stage nor lays a ground.
pub spec fn Etcher.only_uses_tools(self) -> Bool {
  every cue in @cues { cue is :work(_) }
}

pub fn Etcher.is_busy(self) -> Bool { not @cues.is_empty() }

pub fn Etcher.step(edit self, edit shop: Workshop) {
  claim identical(made_by(shop.prints, :person), made_by(old shop.prints, :person))
  claim if not old @is_busy() { identical(shop, old shop) }
  claim if old @only_uses_tools() {
    @only_uses_tools() and shop.stage == old shop.stage and Workshop.lay_ground never called
  }

  match @cues.pop_front() else return {
    :work(made) => shop.work(made)
    :rest => {}
    :say(words) => @caption = words
    :enter(stage) => shop.enter(stage, maker: :etcher)
    :lay(ground, seed) => shop.lay_ground(ground, seed)
    :dip(steps) => {
      shop.timer = steps
      shop.enter(:biting, maker: :etcher)
    }
  }
}

fn Etcher.say(edit self, words: Str) { @cues.push_back(:say(words)) }

fn Etcher.rest(edit self, seconds: Int) {
  for _ in 0..seconds * steps_per_second { @cues.push_back(:rest) }
}

// Spreads the strokes over about this many seconds.
fn Etcher.plan_strokes(edit self, made: [Stroke], seconds: Int) {
  for batch in made.chunks(max(made.size.ceil_div(seconds * steps_per_second), 1)) {
    @cues.push_back(:work(batch))
  }
}

// Moves a tool along a path, which `place` follows from 0.0 to 1.0.
fn Etcher.plan_sweep(edit self, tool: Tool, seconds: Int, place: fn(F32) -> Vec2) {
  steps = seconds * steps_per_second
  for k in 0..steps {
    @cues.push_back(:work([
      tool.stroke(place(F32(k) / F32(steps)), place(F32(k + 1) / F32(steps))),
    ]))
  }
}

fn Etcher.plan_biting(edit self, picture: Picture) {
  @say("A short dip is enough for the palest lines.")
  @plan_dip(3, and_rest: 1)
  @say("More wax stops them out, so that they'll stay pale.")
  @plan_strokes(picture.first_stopping, 5)
  @rest(1)

  @say("Spent liquid turns blue, and bubbles shield the spots that they sit on.")
  @plan_dip(6, and_rest: 1)
  @say("The middle tones are deep enough now.")
  @plan_strokes(picture.second_stopping, 4)
  @rest(1)

  @say("The darkest lines creep under the wax. A feather sweeps off their bubbles.")
  @cues.push_back(:dip(10 * steps_per_second))
  @rest(2)
  @plan_sweep(
    :feather,
    8,
    t => plate.center + vec2(sin(t * tau * 3), -cos(t * tau) * 0.9) * plate.half * 0.85,
  )
  @rest(1)
}

fn Etcher.plan_aquatint(edit self, painting: Painting) {
  @say("Now for an aquatint. The wax comes off, and the lines are dusted with grains of rosin.")
  @cues.push_back(:lay(:fine_rosin, painting.seed))
  @rest(5)

  @say("The whites are painted out first, so that the bath never reaches them.")
  @plan_strokes(painting.whites, 5)
  @say("The bath bites pits between the grains. One second makes a pale gray.")
  @plan_dip(1, and_rest: 3)

  @say("The pale grays are painted out, so that they'll get no darker.")
  @plan_strokes(painting.pales, 4)
  @say("Three more seconds deepen the open pits to a middle gray.")
  @plan_dip(3, and_rest: 2)

  @say("The middle grays are painted out, which leaves only the shadows.")
  @plan_strokes(painting.middles, 4)
  @say("The last dip bites the shadows, whose deep pits will hold the most ink.")
  @plan_dip(6, and_rest: 1)
}

fn Etcher.plan_dip(edit self, seconds: Size, and_rest: Size = 0) {
  @cues.push_back(:dip(seconds * steps_per_second))
  @rest(seconds + and_rest)
}

// The rag swings from side to side in arcs, and works its way down.
fn Etcher.plan_wiping(edit self) {
  @plan_sweep(:rag, 10, t => {
    swing = -cos(t * tau * 8.5)
    plate.center + vec2(swing * 400, t * 680 - 365 + swing * swing * 60)
  })
}
