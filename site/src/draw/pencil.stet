// A soft yellow pencil. Its point shows how blunt it is, and its length how much graphite is left.
import math { pi }
import shading {
  Quad, Rgb, Rgba, Vec2, clamp, floor, fract, mix, noise, rgb, saturate, sin, smoothstep, vec2,
}
import ../rules/desk { Desk }
import ./props { Stance }
import ./room { Room }
import ./shapes { capsule, coverage, over_shadow }

const radius: F32 = 13
const cone_length: F32 = 66

// `roll` is how far it has been turned about its axis.
pub data Pencil { stance: Stance, length: F32, point_radius: F32, roll: F32 }

pub fn Pencil.of(on: Desk, stance: Stance, roll: F32) -> Pencil {
  left = F32(on.on_pencil) / F32(desk.supply)
  Pencil { stance, length: mix(130, 390, left), point_radius: 0.6 + F32(on.flat) * 0.3, roll }
}

pub fn Pencil.quad(self) -> Quad { @stance.rod_quad(@length) }

pub fn Pencil.color_at(self, at: Vec2, scene: Room) -> Rgba {
  local = @stance.local(at)
  half_width = mix(@point_radius, radius, saturate(local.x / cone_length))
  outside = min(
    max(local.y.abs() - half_width, max(-local.x, local.x - @length)),
    capsule(local, Vec2.zero(), vec2(@length - radius, 0), @point_radius, @point_radius),
  )

  surface = @surface(local, clamp(local.y / half_width, -1, 1), scene.pixel)
  over_shadow(
    surface * scene.light(at),
    coverage(outside, scene.pixel),
    @stance.rod_shadow(at, @length, radius),
  )
}

// `across` runs from -1.0 on its shaded side to 1.0 on the side that's toward the lamp.
fn Pencil.surface(self, local: Vec2, across: F32, pixel: F32) -> Rgb {
  around = (across.asin() + @roll) * 3.0 / pi + 0.5
  facing = sin(floor(around) * pi / 3.0 - @roll)
  off_center = (fract(around) - 0.5).abs() * 2.0
  rounded = 0.72 + across * 0.3 - across * across * 0.25

  lead = rgb(0.03, 0.03, 0.036) * rounded
    + rgb(0.16, 0.17, 0.19) * smoothstep(0.4, 0, (across - 0.35).abs())
  cedar = rgb(0.82, 0.55, 0.3) * rounded * (0.9 + noise(vec2(local.x * 0.06, across * 9.0)) * 0.35)
  band = coverage((local.x - @length + 40.0).abs() - 3.0, pixel)
  lacquer = rgb(0.9, 0.47, 0.025)
    .mix(rgb(0.02, 0.06, 0.04), coverage(@length - 37.0 - local.x, pixel))
    .mix(rgb(0.9, 0.85, 0.7), band)
  paint = lacquer * (0.74 + facing * 0.36)
    + rgb(0.3, 0.26, 0.18) * smoothstep(0.75, 1, off_center) * saturate(across + 0.4)

  // A sharpener cuts further along the barrel's edges than along its faces.
  scallop = cone_length - 9.0 + off_center * off_center * 9.0
  lead
    .mix(cedar, coverage(23.0 - @point_radius * 1.6 - local.x, pixel))
    .mix(paint, coverage(scallop - local.x, pixel))
}
