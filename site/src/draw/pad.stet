// The rest of the pad: the sheets under the page, and the binding that the lost ones were torn
// from.
import shading { Quad, Rgb, Rgba, Vec2, mix, noise, rgb, sin, smoothstep, vec2 }
import ../rules/grid { columns, rows }
import ./room { Room, shadow_slant }
import ./shapes { box, coverage, over_shadow }

pub const page_size: Vec2 = Vec2 { x: F32(columns), y: F32(rows) }
pub const paper_color = rgb(0.88, 0.85, 0.76)

const binding_height: F32 = 44
const thickness: F32 = 11

// The desk, with the pad's shadow on it and the edges of its lower sheets.
pub fn base_color(at: Vec2, scene: Room) -> Rgb {
  outside = box(at, vec2(0, -binding_height), page_size + vec2(2, thickness), 4)
  if outside < -20 { return paper_color * scene.light(at) }

  cast = box(at - shadow_slant * 14.0, vec2(0, -binding_height), page_size + vec2(2, thickness), 8)
  desk = room.wood(at) * (1.0 - coverage(cast, 20) * 0.7) * (1.0 - coverage(outside - 2, 5) * 0.6)
  depth = max(max(at.y - page_size.y, (at.x - page_size.x) * 3.0), 0.0)
  leaves = 0.6 + sin(depth * 2.6 + noise(at * 0.02) * 2.0) * 0.1 - depth * 0.014
  desk.mix(paper_color * leaves, coverage(outside, scene.pixel)) * scene.light(at)
}

pub fn binding_quad() -> Quad {
  Quad.rectangle(vec2(page_size.x / 2, -10), vec2(page_size.x + 20, 90), 0)
}

pub fn binding_color(at: Vec2, scene: Room) -> Rgba {
  outside = box(at, vec2(-2, -binding_height - 2), vec2(page_size.x + 3, -3), 4)
  weave = noise(at * vec2(0.9, 0.25)) + noise(at * vec2(0.25, 0.9))
  curve = 0.75 + smoothstep(-8, -40, at.y) * 0.5 - smoothstep(-5, 0, outside) * 0.3
  stitch = coverage((at.y + 14).abs() - 0.7, scene.pixel) * smoothstep(-0.3, 0.1, sin(at.x * 0.55))
  cloth =
    rgb(0.2, 0.022, 0.02).mix(rgb(0.6, 0.42, 0.18), stitch * 0.8) * curve * (0.8 + weave * 0.2)

  stubs = stubs_color(at, scene)
  covered = coverage(outside, scene.pixel)
  shadow = coverage(outside - 1, 4) * 0.5
  top = over_shadow(cloth * scene.light(at), covered, shadow)
  top + stubs * (1.0 - top.a)
}

// Each sheet that was torn off left a ragged stub.
fn stubs_color(at: Vec2, scene: Room) -> Rgba {
  var color = shading.transparent
  within = coverage((at.x - page_size.x / 2).abs() - page_size.x / 2, scene.pixel)
    * shading.step(-10, at.y)
  for sheet in 0..3 {
    seed = F32(sheet) * 17.0
    edge = 5.0
      - F32(sheet) * 3.5
      + noise(vec2(at.x * 0.011, seed)).powi(3) * 16.0
      + noise(vec2(at.x * 0.3, seed)) * 2.2
    stub = over_shadow(
      paper_color * scene.light(at) * mix(0.92, 1.06, smoothstep(edge - 3, edge, at.y)),
      coverage(at.y - edge, scene.pixel),
      coverage(at.y - edge - 1, 2.2) * 0.4,
    ) * within
    color = stub + color * (1.0 - stub.a)
  }

  color
}
