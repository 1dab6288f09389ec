// A ballpoint pen, with a steel point and clip.
import shading { Quad, Rgba, Vec2, clamp, mix, rgb, smoothstep, vec2 }
import ./props { Stance }
import ./room { Room }
import ./shapes { box, capsule, coverage, over_shadow }

pub const ink_color = rgb(0.01, 0.035, 0.25)

const length: F32 = 330
const radius: F32 = 11

pub data Pen { stance: Stance }

pub fn Pen.quad(self) -> Quad { @stance.rod_quad(length) }

pub fn Pen.color_at(self, at: Vec2, scene: Room) -> Rgba {
  local = @stance.local(at)
  half_width = mix(1.2, radius, smoothstep(-40, 100, local.x) * 1.25 - 0.25)
  outside = capsule(local, Vec2.zero(), vec2(length - radius, 0), half_width, half_width)

  across = clamp(local.y / half_width, -1, 1)
  rounded = 0.75 + across * 0.3 - across * across * 0.4
  glint = smoothstep(0.3, 0, (across - 0.45).abs())
  clip = box(local, vec2(length - 105, -3), vec2(length - 18, 2), 2.5)
  steel = coverage(min(min(local.x - 30.0, (local.x - 190.0).abs() - 4.0), clip), scene.pixel)
  color = rgb(0.012, 0.03, 0.13).mix(rgb(0.5, 0.5, 0.52), steel) * rounded + glint * 0.3
  over_shadow(
    color * scene.light(at),
    coverage(outside, scene.pixel),
    @stance.rod_shadow(at, length, radius),
  )
}
