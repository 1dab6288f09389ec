// Distances to the outlines of simple shapes. Each is negative inside its shape.
import shading { Rgb, Rgba, Vec2, mix, saturate, smoothstep }

pub fn box(at: Vec2, low: Vec2, high: Vec2, rounding: F32) -> F32 {
  outside = (at - low.mix(high, 0.5)).abs() - (high - low) * 0.5 + rounding
  outside.max(Vec2.zero()).length() + min(max(outside.x, outside.y), 0.0) - rounding
}

// How far along a line its nearest point is, from 0.0 to 1.0.
pub fn progress(at: Vec2, from: Vec2, to: Vec2) -> F32 {
  saturate((at - from).dot(to - from) / max((to - from).length_squared(), 0.001))
}

// A line with round ends, whose radius changes evenly along it.
pub fn capsule(at: Vec2, from: Vec2, to: Vec2, from_radius: F32, to_radius: F32) -> F32 {
  along = progress(at, from, to)
  (at - from.mix(to, along)).length() - mix(from_radius, to_radius, along)
}

// How much of a pixel is inside an outline, if its edge is blurred over `softness`.
pub fn coverage(distance: F32, softness: F32) -> F32 { smoothstep(softness, -softness, distance) }

// A thing that covers some of a pixel, over its own shadow. The result is premultiplied.
pub fn over_shadow(color: Rgb, covered: F32, shadow: F32) -> Rgba {
  (color * covered).with_alpha(mix(shadow, 1, covered))
}
