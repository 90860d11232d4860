// Everything on the bench, drawn from the bottom up.
import browser
import graphics as g
import shading { Camera2d, Rgba, Vec2, black, exp, floor, fract, mix, step, vec2, white }
import ../strokes { Tool }
import ../workshop { Workshop, is_used }
import ./bath
import ./bench { Box }
import ./hand { Hand }
import ./metal
import ./paper
import ./section
import ./surface { Surface }

// What's shown once a print has been pulled. Prints are counted from the newest.
pub type Viewing = beside_plate | print(Size)

// A look at a print from any stage, with what was in view before it.
data Visit { print: Size, framed: Box, focus: Vec2 }

// The workshop changes stage at once, and these follow it smoothly. `framed` is the part of the
// bench that's in view, and `pulling` is the seconds since the newest print was begun. `focus` is
// what the loupe looks at.
pub type Scene {
  framed: Box = plate_view,
  covered: F32 = 1,
  dipped: F32 = 0,
  time: F64 = 0.0,
  pulling: F32 = long_ago,
  chosen: Viewing? = none,
  visit: Visit? = none,
  hand: Hand? = none,
  pub focus: Vec2 = bench.plate.center,
}

const plate_view = bench.plate.grown(58)
const loupe_width: F32 = 58
const long_ago: F32 = 1_000
const seconds_beside_plate: F32 = 3

pub fn Scene.new() -> Scene { Scene {} }

pub fn Scene.show(edit self, viewing: Viewing) { @chosen = viewing }

pub fn Scene.is_browsing(self) -> Bool { @visit is not none }

pub fn Scene.browse(edit self, print: Size) {
  @visit = Visit { print, framed: @visit?.framed else @framed, focus: @visit?.focus else @focus }
}

// The view doesn't glide back, or a tool that's pressed at once would be dragged across the plate.
pub fn Scene.go_back(edit self) {
  visit = @visit.take() else return
  (@framed, @focus) = (visit.framed, visit.focus)
}

pub fn Scene.hold(edit self, tool: Tool, at: Vec2) {
  before = @hand else Hand { tool, at }
  heading = (before.heading * 6 + at - before.at).normalize() else before.heading
  @hand = Hand { tool, at, heading }
}

// The etcher makes many strokes in a step, so its tool glides after them and doesn't jump about.
pub fn Scene.chase(edit self, tool: Tool, at: Vec2, seconds: F32) {
  eagerness: F32 = if tool is :needle | :brush { 12 } else { 45 }
  @hold(tool, (@hand?.at else at).mix(at, 1 - exp(-seconds * eagerness)))
}

pub fn Scene.put_down(edit self) { @hand = none }

// A new print is left beside its plate for a moment, to show that it's a mirror image.
pub fn Scene.viewing(self) -> Viewing {
  if @visit is some(visit) { return :print(visit.print) }
  @chosen
    else (if @pulling < paper.peeled + seconds_beside_plate { :beside_plate } else { :print(0) })
}

// `stage_time` is the seconds since the workshop's stage began.
pub fn Scene.follow(
  edit self,
  shop: Workshop,
  stage_time: F32,
  seconds: F32,
  is_tool_down: Bool = false,
) {
  @pulling = if shop.stage == :printing and not @is_browsing() { stage_time } else { long_ago }
  if shop.stage != :printing { @chosen = none }

  goal = if @is_browsing() or (shop.stage == :printing and @pulling > paper.pressed) {
    box_of(@viewing())
  } else {
    plate_view
  }

  // The view waits for a tool that's on the plate, so that its line isn't broken.
  if not is_tool_down or shop.stage == :printing {
    @framed = @framed.mix(goal, 1 - exp(-seconds * 4))
  }

  @covered = mix(@covered, if shop.stage.is_covered { 1 } else { 0 }, 1 - exp(-seconds * 5))
  @dipped = mix(@dipped, if shop.stage == :biting { 1 } else { 0 }, 1 - exp(-seconds * 7))
  @time += seconds
}

fn box_of(viewing: Viewing) -> Box {
  match viewing {
    :print(k) => paper.sheet_of(F32(k)).grown(22)
    :beside_plate => {
      left: F32 = -40
      right = paper.sheet_of(0).center.x + paper.sheet_of(0).half.x + 30
      Box {
        center: vec2((left + right) / 2, plate_view.center.y),
        half: vec2((right - left) / 2, plate_view.half.y),
      }
    }
  }
}

// The place on the bench for a point of the picture, which runs from (0, 0) to (1, 1).
pub fn Scene.place_at(self, uv: Vec2, aspect: F32) -> Vec2 {
  camera = @framed.camera(aspect)
  camera.top_left + uv * camera.size
}

// The middle of the cell that's this far from the loupe's focus, or the nearest that's in view.
pub fn Scene.place_from_focus(self, offset: Vec2) -> Vec2 {
  (low, high) = (@framed.center - @framed.half, @framed.center + @framed.half)
  (@focus + offset).max(low).min(high).map(floor) + 0.5
}

pub fn Scene.draw(
  self,
  shop: Workshop,
  surface: Surface,
  reach: F32?,
  canvas: HTMLCanvasElement,
  loupe: HTMLCanvasElement,
) {
  surface.refresh(shop)
  @draw_bench(shop, surface, reach, g.Frame.new(canvas))
  @draw_loupe(shop, surface, reach, g.Frame.new(loupe))
}

fn Scene.draw_bench(self, shop: Workshop, surface: Surface, reach: F32?, take frame: g.Frame) {
  camera = @framed.camera(F32(frame.width) / F32(frame.height))
  blur = camera.size.y / F32(frame.height)
  frame.render_to_screen(black, (edit pass) => {
    pass.camera = camera
    @draw_from_above(edit pass, shop, surface, blur)
    if shop.stage != :printing and not @is_browsing() { @draw_loupe_outline(edit pass, blur) }
    if @hand is some(hand) and is_used(hand.tool, shop.stage) { hand.draw(edit pass, blur) }
    @draw_reach(edit pass, reach, blur)
  })
}

// Draws the print that's in view by itself, to be saved. It's always laid in the same place, so its
// picture doesn't depend on how many are newer.
pub fn Scene.draw_print(self, shop: Workshop, canvas: HTMLCanvasElement) {
  shown = if @viewing() is :print(k) { k } else { 0 }
  frame = g.Frame.new(canvas)
  camera = box_of(:print(0)).camera(F32(frame.width) / F32(frame.height))
  blur = camera.size.y / F32(frame.height)
  frame.render_to_screen(white, (edit pass) => {
    pass.camera = camera
    paper.draw(edit pass, shop.prints[shown..=shown], long_ago, blur)
  })
}

// The loupe shows a few cells from above, and under that a cut through the middle of them.
fn Scene.draw_loupe(self, shop: Workshop, surface: Surface, reach: F32?, take frame: g.Frame) {
  (width, height) = (frame.width, frame.height)
  blur = loupe_width / F32(width)
  cut_height = (section.height / blur).to_int_clamped(1, height)
  size = vec2(F32(width), F32(height)) * blur
  frame.render_to_screen(black, (edit pass) => {
    pass.camera = Camera2d { top_left: @focus - vec2(size.x, size.y - section.height) / 2, size }
    @draw_from_above(edit pass, shop, surface, blur)
    @draw_reach(edit pass, reach, blur)
    Box { center: @focus, half: vec2(size.x, blur / 2) }.paint(
      edit pass,
      (_, at) => white.with_alpha(step(0.5, fract(at.x - @focus.x)) * 0.5),
    )

    pass.set_viewport(0, height - cut_height, width, cut_height)
    cut = section.Cut {
      middle: @focus,
      width: loupe_width,
      covered: @covered,
      dipped: @dipped,
      blur,
    }

    cut.draw(edit pass, surface, shop.plate.bubbles)
  })
}

fn Scene.draw_loupe_outline(self, edit pass: g.RenderPass, blur: F32) {
  outline = Box { center: @focus, half: vec2(loupe_width / 2, 14.5) }
  outline.grown(3 * blur)
    .paint(edit pass, (_, at) => thin_line(outline.distance_to(at, 3), 0.55, blur))
}

// A finger can't hover, so the ring stays with the loupe when there's no pointer on the bench.
fn Scene.draw_reach(self, edit pass: g.RenderPass, reach: F32?, blur: F32) {
  radius = reach else return
  Box { center: @focus, half: vec2(radius, radius) }.grown(4 * blur)
    .paint(edit pass, (_, at) => thin_line((at - @focus).length() - radius, 1, blur * 1.4))
}

// It's white with a dark edge, so that it shows on wax and on rosin.
fn thin_line(distance: F32, opacity: F32, blur: F32) -> Rgba {
  bench.over(
    white.with_alpha(opacity * bench.coverage(distance.abs() - blur / 2, blur)),
    black.with_alpha(opacity * 0.7 * bench.coverage(distance.abs() - blur * 1.5, blur)),
  )
}

fn Scene.draw_from_above(
  self,
  edit pass: g.RenderPass,
  shop: Workshop,
  surface: Surface,
  blur: F32,
) {
  is_wet = @dipped > 0.004
  pass.fill(pixel => bench.wood(pixel.position_2d(), pixel.uv))
  if is_wet { bath.draw_tray(edit pass, @dipped, blur) }
  metal.draw(edit pass, surface, @covered, @dipped, blur)
  if is_wet {
    bath.draw_liquid(edit pass, surface, @dipped, F32(@time), blur)
    bath.draw_bubbles(edit pass, shop.plate.bubbles, blur)
  }

  paper.draw(edit pass, shop.prints, @pulling, blur)
}
