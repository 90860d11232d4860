// Turns the time between frames into steps of the etcher and the workshop.
part of world

// Steps are all the same length. A slow GPU gets only a few in each frame, so its dips take longer.
pub fn World.advance(edit self, elapsed: F32) {
  // Time alone takes neither the person's plate, nor its ground, nor their prints.
  claim if old @stake != :nothing {
    Workshop.take_new_plate never called
      and Workshop.lay_ground never called
      and @stake == old @stake
  }

  claim identical(made_by(@shop.prints, :person), made_by(old @shop.prints, :person))

  // A hidden tab gets no frames, so the gap is limited.
  seconds = min(elapsed, 0.25)
  @backlog.rest(elapsed)
  if not @scene.is_browsing() { @run_workshop(seconds) }
  stage_time = (F32(@shop.age) + @unspent) / steps_per_second
  @scene.follow(@shop, stage_time, seconds, is_tool_down: @held_at is not none)
}

fn World.run_workshop(edit self, seconds: F32) {
  claim has_same_prints(self, old self)

  @finish_strokes()
  was_hand_taken = @is_hand_taken()
  @unspent = min(@unspent + seconds * steps_per_second, 4)
  while @unspent >= 1 {
    invariant is_noted(self, old self) and has_same_prints(self, old self)
    invariant old @stake == :nothing or (@stake == old @stake and not @is_demonstrating)

    if @is_demonstrating and not @etcher.is_busy() { @demonstrate(percent_drawn: 0) }
    @step()
    @unspent -= 1
  }

  if @is_hand_taken() and @shop.hand is some(stroke) {
    @scene.chase(stroke.tool, stroke.to, seconds)
  } else if was_hand_taken {
    @scene.put_down()
  }
}

fn World.step(edit self) {
  claim has_same_prints(self, old self)

  if @is_hand_taken() or @shop.stage == :biting { @backlog.note_change() }
  @etcher.step(edit @shop)
  @shop.step()
}
