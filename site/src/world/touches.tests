import shading { vec2 }
import ../strokes { Brush }

test "each brush seals a band of its own width, on any ground" {
  (brush, ground) = (Brush.all[each(0..4)], Ground.all[each(0..3)])
  var world = blank(40, 120)
  world.obey(:lay(ground, 1))
  if ground == :wax {
    world.shop.work([Stroke { ..Tool.scraper.stroke(vec2(20, 0), vec2(20, 120)), radius: 30 }])
  }

  for x in [-9, 49] {
    aim = Aim.moved(vec2(F32(x), 60) - world.scene.focus)
    world.obey(:touch(Touch { aim, tool: :brush, is_pressed: true, brush }))
  }

  world.obey(:enter(:biting))
  pass_steps(edit world, 2)
  is_safe = List.filled_by(
    120,
    y => List.filled_by(40, x => world.shop.plate.cells.at(x, y).depth()).max() == 0,
  )
  expect (is_safe.count(it => it) - [4, 12, 36, 100][Int(brush)]).abs() <= 1 and is_safe[60]
}

// ## Only the person's own movement makes a stroke

// What can happen while a pointer is down, since the keyboard or another finger can press buttons.
type Upset = enter(Stage) | show_print | show_both | browse | go_back | wait(u8) | nudge

type Upsets = List<Upset> where it.size <= 10

// A thousandth of the picture, which is under two cells in the widest view.
const nudge = vec2(0.001, 0)

fn hold(edit world: World, tool: Tool, uv: Vec2) {
  world.obey(:touch(Touch { aim: :pointed(uv, nudge, 1.25), tool, is_pressed: true }))
}

test "however the view moves under a held pointer, no stroke is longer than the hand's own move" (
  tool: Tool,
  upsets: Upsets,
) {
  var world = blank(8, 6), uv = vec2(0.5, 0.5)
  pull_print(edit world)
  pass_steps(edit world, 120)
  hold(edit world, tool, uv)
  for upset in upsets + [:wait(9), :nudge] {
    match upset {
      :enter(stage) => world.obey(:enter(stage))
      :show_print => world.obey(:show(:print(0)))
      :show_both => world.obey(:show(:beside_plate))
      :browse => world.obey(:browse(0))
      :go_back => world.obey(:go_back)
      :wait(steps) => pass_steps(edit world, steps % 32)
      :nudge => {
        uv += nudge
        hold(edit world, tool, uv)
      }
    }

    expect world.made.all(stroke => stroke.length() < 2)
  }
}

test "the view waits while a tool is on the plate, so a line that's begun early is unbroken" {
  var world = blank(8, 6)
  pull_print(edit world)
  pass_steps(edit world, 180)
  world.obey(:enter(:drawing))
  pass_steps(edit world, 15)
  hold(edit world, :needle, vec2(0.5, 0.5))
  pressed_at = world.made[0].to
  pass_steps(edit world, 60)
  hold(edit world, :needle, vec2(0.5, 0.5) + nudge)
  expect pressed_at.x > 400 and (world.made[0].from - pressed_at).length() < 0.01

  touch_at(edit world, :needle, 3, 3, false)
  pass_steps(edit world, 60)
  expect (world.scene.place_at(vec2(0.5, 0.5), 1.25) - bench.plate.center).length() < 1
}
