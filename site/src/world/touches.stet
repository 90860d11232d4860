// Turns the moves of a pointer or the keys into strokes, and passes those to the plate.
part of world

fn World.follow(edit self, touch: Touch) {
  proved require not (touch.is_pressed and @is_demonstrating) and not @scene.is_browsing()

  at = @place_of(touch.aim)
  @scene.focus = at
  if not @is_hand_taken() { @scene.hold(touch.tool, at) }
  if touch.is_pressed {
    from = @start_of(touch.aim)
    if from != at { @made.push(touch.stroke(from else at, at)) }
    @last_worked = at
    if is_used(touch.tool, @shop.stage) {
      @set_stake(asking.after_using(touch.tool, @stake))
      @backlog.note_stroke()
    }
  }

  @held_at = if touch.is_pressed { at } else { none }
}

fn World.place_of(self, aim: Aim) -> Vec2 {
  match aim {
    :pointed(uv, _, aspect) => @scene.place_at(uv, aspect)
    :moved(cells) => @scene.place_from_focus(cells)
  }
}

// Where a move began, if the tool was already down. The plate may have slid under the pointer since
// its last move, and that's no part of a stroke.
fn World.start_of(self, aim: Aim) -> Vec2? {
  held_at = try @held_at
  match aim {
    :pointed(uv, travel, aspect) => @scene.place_at(uv - travel, aspect)
    :moved(_) => held_at
  }
}

fn World.finish_strokes(edit self) {
  if not @made.is_empty() { @backlog.note_change() }
  @shop.work(@made)
  @made.clear()
}
