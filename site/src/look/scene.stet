// Everything on the bench, drawn from the bottom up.
import browser
import graphics as g
import shading { Camera2d, Vec2, black, exp, mix }
import ../workshop { Workshop }
import ./bench { Box }
import ./metal
import ./surface { Surface }

// The workshop changes stage at once, and these follow it smoothly. `framed` is the part of the
// bench that's in view.
pub type Scene { surface: Surface, framed: Box = plate_view, waxed: F32 = 1 }

const plate_view = bench.plate.grown(44)

pub fn Scene.new() -> Scene { Scene { surface: Surface() } }

pub fn Scene.follow(edit self, shop: Workshop, seconds: F32) {
  @waxed = mix(@waxed, if shop.stage.is_waxed { 1 } else { 0 }, 1 - exp(-seconds * 5))
}

// The place on the bench for a point of the picture, which runs from (0, 0) to (1, 1).
pub fn Scene.place_at(self, uv: Vec2, aspect: F32) -> Vec2 {
  camera = @framed.camera(aspect)
  camera.top_left + uv * camera.size
}

pub fn Scene.draw(self, canvas: HTMLCanvasElement, shop: Workshop) {
  @surface.refresh(shop)
  frame = g.Frame.new(canvas)
  camera = @framed.camera(F32(frame.width) / F32(frame.height))
  blur = camera.size.y / F32(frame.height)
  frame.render_to_screen(black, (edit pass) => {
    pass.camera = camera
    pass.fill(pixel => bench.wood(pixel.position_2d(), pixel.uv))
    metal.draw(edit pass, @surface, @waxed, blur)
  })
}
