// The tool that's in use. Most are drawn with x running from the tip up the handle.
import graphics { RenderPass }
import shading {
  Rgb, Rgba, Vec2, black, direction, exp, fract, noise, rgb, saturate, sin, smoothstep, sqrt, vec2,
}
import ../strokes { Tool }
import ./bench { Box, coverage, faded, over, to_window }
import ./metal

// `heading` is the way that the tool last moved.
pub data Hand { tool: Tool, at: Vec2, heading: Vec2 = vec2(1, 0) }

const steel = rgb(0.55, 0.6, 0.66)
const brass = rgb(0.7, 0.45, 0.1)
const boxwood = rgb(0.42, 0.2, 0.06)

// A right hand holds a handle at this slant.
const slant = direction(0.75)

pub fn Hand.draw(self, edit pass: RenderPass, blur: F32) {
  is_round = @tool is :rag | :roller
  reach = if is_round {
    Box { center: @at, half: vec2(150, 150) }
  } else {
    Box { center: @at + slant * 105, half: vec2(135, 135) }
  }

  reach.paint(edit pass, (_, at) => {
    // The shadow falls further from the end that's raised.
    height = if is_round { 9 } else { 2 + max((at - @at).dot(slant), 0) * 0.1 }
    shadow = @color(at - @at + vec2(0.3, -1) * height, height).a
    over(@color(at - @at, blur), black.with_alpha(shadow * 0.5))
  })
}

fn Hand.color(self, offset: Vec2, blur: F32) -> Rgba {
  held = vec2(offset.dot(slant), slant.cross(offset))
  match @tool {
    :rag => rag(offset, blur)
    :roller => roller(vec2(@heading.dot(offset), @heading.cross(offset)), blur)
    :feather => feather(held + vec2(25, 0), blur)
    else => over(handle(held, blur), head(@tool, held, blur))
  }
}

// A round rod that runs from `from` to `to` along x.
fn rod(color: Rgb, at: Vec2, from: F32, to: F32, radius: F32, blur: F32) -> Rgba {
  across = at.y / max(radius, 0.3)
  light = 0.35 + 0.65 * saturate(1 - across * across) + exp(-((across + 0.35) * 4).powi(2)) * 0.7
  (color * light).with_alpha(coverage(max(at.y.abs() - radius, max(from - at.x, at.x - to)), blur))
}

fn handle(at: Vec2, blur: F32) -> Rgba {
  swell = (4 + smoothstep(50, 130, at.x) * 3) * sqrt(saturate((205 - at.x) / 14))
  wood = boxwood * (0.7 + noise(at * vec2(0.04, 0.9)) * 0.5)
  over(rod(brass, at, 38, 58, 4.4, blur), rod(wood, at, 56, 205, swell, blur))
}

fn head(tool: Tool, at: Vec2, blur: F32) -> Rgba {
  match tool {
    :brush => rod(
      metal.varnish * (1 + noise(at * vec2(0.1, 1.5))),
      at,
      -4,
      40,
      3 + sin(saturate((at.x + 4) / 44).sqrt() * 3) * 5,
      blur,
    )
    :scraper => rod(steel, at, 0, 40, 11 - smoothstep(6, 38, at.x) * 8, blur)
    :burnisher => rod(
      steel * 1.25,
      vec2(at.x, at.y + smoothstep(26, -12, at.x) * 5 - 3),
      -2,
      40,
      sin(saturate((at.x + 2) / 52).sqrt() * 2.9) * 6,
      blur,
    )
    :comb => over(
      rod(steel, at, 15, 40, 13 - smoothstep(19, 32, at.x) * 10, blur),
      faded(
        rod(steel, at, 0, 16, 13, blur),
        smoothstep(0.3, 0.15, (fract(at.y / 5.66 + 0.5) - 0.5).abs()),
      ),
    )
    :roulette => over(
      rod(steel * (0.6 + sin(at.x * 2) * sin(at.y * 2) * 0.4), at, -6, 10, 11, blur),
      rod(steel, at, 0, 40, 2, blur),
    )
    else => rod(steel, at, 0, 40, 0.2 + at.x * 0.05, blur)
  }
}

fn feather(at: Vec2, blur: F32) -> Rgba {
  across = at.y - (at.x / 60 - 1).powi(2) * 2.2
  barbs = noise(vec2((at.x + across.abs() * 1.2) * 0.45, across * 0.02))
  width = sin(saturate(at.x / 185).sqrt() * 3.14) * (if across > 0 { 27 } else { 18 })
    * (0.85 + barbs * 0.2)
  vane = rgb(0.85, 0.83, 0.76) * (0.68 + barbs * 0.35)
  over(
    rod(rgb(0.8, 0.72, 0.55), vec2(at.x, across), 4, 240, 0.3 + at.x * 0.009, blur),
    vane.with_alpha(0.93 * coverage(across.abs() - width + 1, blur * 1.5)),
  )
}

// A ball of stiff gauze, stained with ink.
fn rag(at: Vec2, blur: F32) -> Rgba {
  around = at.normalize_or_zero()
  folds = noise(around * 2.6 + at * 0.015 + 5)
  radius = 44 + folds * 13
  weave = 0.86 + sin(at.x * 1.9 + folds * 9) * sin(at.y * 1.9 + folds * 7) * 0.14
  light = (0.25 + folds * 0.9 + at.dot(to_window) / 150) * weave
  stain = smoothstep(0.45, 1.1, at.length() / radius + (noise(at * 0.07) - 0.5) * 0.7)
  (rgb(0.66, 0.6, 0.48) * max(light, 0.05)).mix(metal.wet_ink * 3, stain * 0.92)
    .with_alpha(coverage(at.length() - radius, blur * 1.5))
}

fn roller(at: Vec2, blur: F32) -> Rgba {
  sideways = vec2(at.y, at.x)
  drum = rod(rgb(0.035, 0.035, 0.042), sideways, -75, 75, 19, blur)
  yoke = Box { center: vec2(-15, 0), half: vec2(17, 80) }.distance_to(at, 8).abs() - 2
  grip = rod(boxwood, at, -125, -32, 6 + smoothstep(-40, -100, at.x) * 3, blur)
  over(grip, over(drum, brass.with_alpha(coverage(yoke, blur))))
}
