// An etcher who works in the workshop with the same tools that a person has.
import ./pictures/picture { Picture }
import ./strokes { Stroke }
import ./workshop { Workshop, steps_per_second }

// Each cue takes one step.
type Cue = work(List<Stroke>)

pub type Etcher { cues: Deque<Cue> = Deque() }

pub fn Etcher.idle() -> Etcher { Etcher {} }

pub fn Etcher.sketching(picture: Picture) -> Etcher {
  var etcher = Etcher {}
  etcher.plan_strokes(picture.lines, 8)
  etcher
}

pub fn Etcher.is_busy(self) -> Bool { not @cues.is_empty() }

pub fn Etcher.step(edit self, edit shop: Workshop) {
  match @cues.pop_front() else return {
    :work(made) => shop.work(made)
  }
}

// Spreads the strokes over about this many seconds.
fn Etcher.plan_strokes(edit self, made: [Stroke], seconds: Int) {
  for batch in made.chunks(max(made.size.ceil_div(seconds * steps_per_second), 1)) {
    @cues.push_back(:work(batch))
  }
}
