// One plate on its way from its ground to paper, and the prints that have been pulled so far.
import graphics { Extent, Grid }
import shading { vec2 }
import ./burnisher/dab { Burnisher }
import ./burnisher/ink_left
import ./copper { adds_up }
import ./grids { is_same_size }
import ./ground { Ground, Laid }
import ./ink { Ink }
import ./plate { Plate }
import ./press { Maker, Print, is_mirror_image, made_by }
import ./rag
import ./strokes { Stroke, Tool }

pub const steps_per_second = 30

// The roller crosses the plate in this many bands, and takes this many steps over each.
const roller_bands = 4
const steps_per_band = 10
pub const rolling_steps = roller_bands * steps_per_band

pub table Stage | label: Str | is_covered: Bool {
  drawing       | "Draw"     | true
  biting        | "Bite"     | true
  inking        | "Wipe"     | false
  printing      | "Print"    | false
}

pub table is_used(tool: Tool, stage: Stage) -> Bool {
  :needle or :comb or :roulette or :scraper or :brush | :drawing => true
  :feather                      | :biting                        => true
  :rag or :roller or :burnisher | :inking                        => true
  _                             | _                              => false
}

// A tool that's still held when its stage ends does nothing at the next.
claim every tool: Tool { Stage.all.count(stage => is_used(tool, stage)) == 1 }

// `age` counts the steps since the stage began, and `dips` has the steps that each finished dip
// took. `timer` ends a dip after that many. `hand` is the last stroke, for showing the tool that
// made it. The newest print comes first.
pub type Workshop {
  pub readonly plate: Plate,
  pub readonly inks: Grid<Ink>,
  pub readonly prints: List<Print> = [],
  pub readonly stage: Stage = :drawing,
  pub readonly age: Size = 0,
  pub readonly dips: List<Size> = [],
  pub readonly hand: Stroke? = none,
  pub timer: Size? = 10 * steps_per_second,
  pub readonly rolled: Size = rolling_steps,
  burnisher: Burnisher = Burnisher(),
}
  claim is_same_size(@inks, @plate.cells)

  // Whatever is done in the workshop, the copper still adds up.
  claim every method {
    if adds_up(old @plate.cells) { adds_up(@plate.cells) }
  }

  // Copper only moves as time passes in the bath, or under the burnisher.
  claim every method except [step, take_new_plate, work, burnish] {
    identical(@plate.cells, old @plate.cells)
  }

  // Only the bath can make a place print darker.
  claim every method except [step, take_new_plate] {
    rag.is_no_darker(@plate.cells, old @plate.cells)
  }

  // Prints are only made by entering a stage, and nothing else touches them.
  claim every method except [enter] { identical(@prints, old @prints) }

pub fn Workshop.new(width: Extent, height: Extent, take prints: List<Print> = []) -> Workshop {
  claim adds_up(result.plate.cells)

  Workshop { plate: Plate(width, height), inks: Grid.filled(width, height, Ink {}), prints }
}

// How far a plate has got, apart from what's in its cells.
pub data Progress { stage: Stage, dips: List<Size>, timer: Size?, rolled: Size, laid: Laid }

// A plate that's in the bath counts as lifted out.
pub fn Workshop.progress(self) -> Progress {
  claim result.stage == if @stage == :biting { :drawing } else { @stage }
  claim result.dips.sum() == @dips.sum() + (if @stage == :biting { @age } else { 0 })
  claim result.timer == @timer and result.rolled == @rolled and result.laid == @plate.laid

  Progress {
    stage: if @stage == :biting { :drawing } else { @stage },
    dips: if @stage == :biting and @age > 0 { @dips + [@age] } else { @dips },
    timer: @timer,
    rolled: @rolled,
    laid: @plate.laid,
  }
}

// The stage counts as a minute old, so that a print isn't seen to be pulled again.
pub fn Workshop.resumed(
  take plate: Plate,
  take inks: Grid<Ink>,
  take prints: List<Print>,
  take progress: Progress,
) -> Workshop {
  proved require is_same_size(inks, plate.cells)

  Progress { stage, dips, timer, rolled, .. } = take progress
  Workshop { plate, inks, prints, stage, age: 60 * steps_per_second, dips, timer, rolled }
}

// A new plate comes with a fresh bath.
pub fn Workshop.take_new_plate(edit self) {
  claim @plate.is_sealed() and @plate.laid.ground == :wax

  @plate = Plate(@inks.width, @inks.height)
  (@stage, @age, @dips, @hand) = (:drawing, 0, [], none)
}

// Takes off whatever covers the plate, and covers it afresh. That can only be done at Draw.
pub fn Workshop.lay_ground(edit self, kind: Ground, seed: u32) {
  claim if @stage == :drawing {
    @plate.laid.ground == kind and @plate.is_covered_afresh()
  } else {
    identical(self, old self)
  }

  claim identical(self, Workshop { ..old self, plate: @plate })

  if @stage == :drawing { @plate.lay_ground(kind, seed) }
}

// Only an inked plate can be printed.
pub fn can_go(from: Stage, to: Stage) -> Bool { to != :printing or from == :inking }

pub fn Workshop.enter(edit self, stage: Stage, maker: Maker = :person) {
  spec is_pulled = old @stage == :inking and stage == :printing

  // The print is an exact mirror image of the ink as it was left, and it's laid with the others.
  claim if is_pulled {
    press.has_one_more(@prints, old @prints, maker) and is_mirror_image(@prints[0].ink, old @inks)
  } else {
    identical(@prints, old @prints)
  }

  // Whatever the etcher does, the person keeps their prints.
  claim if maker == :etcher {
    identical(made_by(@prints, :person), made_by(old @prints, :person))
  }

  // The only move that's refused is printing a plate that has no ink.
  claim @stage == if stage == :printing and old @stage.is_covered { old @stage } else { stage }

  // Printing takes no ink off the plate, and doesn't set the roller going again.
  claim if not old @stage.is_covered and not stage.is_covered {
    identical(@inks, old @inks) and @rolled == old @rolled
  }

  // Ink goes into the grooves that this plate really has, and new wax covers all of them.
  claim if old @stage.is_covered and stage == :inking { ink.is_cleaned(@inks, @plate.cells) }
  claim if not old @stage.is_covered and stage.is_covered {
    @plate.is_sealed() and @plate.laid.ground == :wax
  }

  // A drawing lasts from one dip to the next.
  claim if old @stage.is_covered {
    identical(@plate.covers, old @plate.covers) and @plate.laid == old @plate.laid
  }

  if stage == @stage or not can_go(@stage, stage) { return }
  if @stage == :biting {
    @plate.lift()
    @dips.push(@age)
  }

  if stage.is_covered and not @stage.is_covered { @plate.lay_ground(:wax, seed: 0) }
  if @stage.is_covered and not stage.is_covered { (@inks, @rolled) = (ink.clean(@plate.cells), 0) }
  if stage == :printing {
    press.lay(edit @prints, Print { ink: press.pull(@inks), maker })
  }

  (@stage, @age, @hand) = (stage, 0, none)
}

// Strokes of a tool that isn't for this stage do nothing.
pub fn Workshop.work(edit self, offered: [Stroke]) {
  claim if offered.is_empty() { identical(self, old self) }

  // No other tool moves any metal, and the burnisher only does at Wipe.
  spec is_burnished = offered.any(stroke => stroke.tool == :burnisher)
  claim if @stage != :inking or not is_burnished { identical(@plate.cells, old @plate.cells) }
  claim if @stage == :inking and not is_burnished { identical(@plate, old @plate) }

  made = offered.filter(stroke => is_used(stroke.tool, @stage))
  @hand = made.last() else return
  match @stage {
    :drawing => @plate.mark(made)
    :biting => for stroke in made { @plate.stir(stroke) }
    :inking => for run in made.chunks_by(stroke => stroke.tool == :burnisher) {
      if run[0].tool == :burnisher { @burnish(run) } else { @move_ink(run) }
    }
    :printing => {}
  }
}

fn Workshop.move_ink(edit self, made: [Stroke]) {
  strokes.apply(edit @inks, made, (x, y, stroke, edit ink) => {
    ink.mark(x, y, stroke, @plate.cells.at(x, y).depth())
  })
}

// Burnishing has put no copper in the bath, taken none out, and added no ink.
spec fn is_only_burnished(now: Workshop, before: Workshop) -> Bool {
  every y in 0..before.inks.height {
    every x in 0..before.inks.width {
      (cell, was) = (now.plate.cells.at(x, y), before.plate.cells.at(x, y))
      cell.spent_film == was.spent_film
        and cell.spent_bath == was.spent_bath
        and now.inks.at(x, y).amount <= before.inks.at(x, y).amount
    }
  }
}

fn Workshop.burnish(edit self, made: [Stroke]) {
  claim is_only_burnished(self, old self)

  for stroke in made {
    invariant is_only_burnished(self, old self) and rag.is_no_darker(@plate.cells, old @plate.cells)

    for dab in @burnisher.follow(stroke) {
      @plate.burnish(dab)
      ink_left.update(edit @inks, @plate.cells, dab)
    }
  }
}

pub fn Workshop.is_rolling(self) -> Bool { @stage == :inking and @rolled < rolling_steps }

pub fn Workshop.step(edit self) {
  claim if old @stage != :biting { identical(@plate, old @plate) }
  claim Plate.soak.calls.size == if old @stage == :biting { 1 } else { 0 }

  // The roller takes 40 steps, and after those time doesn't change the ink.
  claim if old @stage == :inking and old @rolled < 40 {
    @rolled == old @rolled + 1
  } else {
    identical(@inks, old @inks) and @rolled == old @rolled
  }

  // The timer ends a dip, even if it's set to a time that has passed, and nothing else ends a
  // stage.
  spec is_due = old @stage == :biting and old @timer is some(limit) and old @age + 1 >= limit
  claim if is_due {
    @stage == :drawing and @dips == old @dips + [old @age + 1]
  } else {
    @stage == old @stage and @age == old @age + 1 and @dips == old @dips
  }

  @age += 1
  if @is_rolling() { @roll_on_ink() }
  if @stage == :biting {
    @plate.soak()
    if @timer is some(limit) and @age >= limit { @enter(:drawing) }
  }
}

// The roller goes back and forth, from the top of the plate to the bottom.
fn Workshop.roll_on_ink(edit self) {
  band = @rolled / steps_per_band
  column = if band % 2 == 0 {
    @rolled % steps_per_band
  } else {
    steps_per_band - @rolled % steps_per_band
  }

  stride = vec2(F32(@inks.width) / steps_per_band, F32(@inks.height) / roller_bands)
  from = vec2(F32(column), F32(band) + 0.5) * stride
  @work([
    Tool.roller.stroke(from, from + vec2(if band % 2 == 0 { stride.x } else { -stride.x }, 0)),
  ])
  @rolled += 1
}
