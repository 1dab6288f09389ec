// The lamplight, which colors everything, and the wooden desk that it falls on. All places are in
// the page's cells, from its top left corner.
import shading { Camera2d, Rgb, Vec2, fract, floor, noise, random, rgb, sin, smoothstep, vec2 }

// `pixel` is the width of one of the screen's pixels.
pub data Room { camera: Camera2d, pixel: F32, time: F32 }

// The lamp stands up and to the left, so shadows fall this way for each cell of height.
pub const shadow_slant: Vec2 = Vec2 { x: 0.5, y: 0.75 }

const lamp_color = rgb(1.0, 0.9, 0.74)
const night_color = rgb(0.035, 0.07, 0.14)

pub fn Room.light(self, at: Vec2) -> Rgb {
  from_pool = (at - vec2(330, 230)) / vec2(900, 780)
  lamp = 1.04 / (1.0 + from_pool.length_squared() * 1.15).powi(2)
  lamp_color * lamp + night_color * (0.7 + @window_light(at))
}

// Moonlight comes through a blind, and the tree outside stirs it.
fn Room.window_light(self, at: Vec2) -> F32 {
  slats = smoothstep(-0.5, -0.1, sin((at.y + at.x * 0.45) * 0.085))
  leaves = noise(at * 0.005 + vec2(@time * 0.11, sin(@time * 0.37) * 0.2))
  slats * smoothstep(0.0, 0.7, leaves) * smoothstep(380, 800, (at - vec2(400, 280)).length()) * 3.5
}

// Walnut, in boards that run across the desk.
pub fn wood(at: Vec2) -> Rgb {
  across_boards = (at.y + 130.0) / 290.0
  board = random(floor(across_boards).to_int_clamped(-99, 99) + 100)
  along = at.x + board * 3000.0
  rings = noise(vec2(along * 0.0014, at.y * 0.009)) * 11.0 + at.y * 0.035
  figure = smoothstep(0.0, 0.85, fract(rings)) * smoothstep(1.0, 0.85, fract(rings))
  pores =
    noise(vec2(along * 0.025, at.y * 0.7)) * 0.6 + noise(vec2(along * 0.006, at.y * 0.2)) * 0.4
  seam = smoothstep(0.0, 0.007, min(fract(across_boards), 1.0 - fract(across_boards)))
  rgb(0.2, 0.088, 0.036).mix(rgb(0.095, 0.036, 0.015), figure * 0.7)
    * (0.62 + pores * 0.6 + board * 0.15) * (0.35 + seam * 0.65)
}
