// The path of a hand that works across a note from left to right, in slanting strokes.
import math { pi }
import shading { Vec2, cos, noise, vec2 }
import ../writing/strokes { Bounds }

// A hand's mean speed, in cells a second, and the most strokes that it can make in that time.
const speed: F32 = 950
const most_strokes_a_second: F32 = 6.5

const margin: F32 = 24

// A stroke moves right by `slant` for each cell that it climbs, and the next is `gap` further on.
pub data Hatching { area: Bounds, slant: F32, gap: F32 }

fn Hatching.half_height(self) -> F32 { (@area.high.y - @area.low.y) / 2 + margin }

// The slant leaves two corners bare, unless the hand starts and ends a little outside them.
fn Hatching.overhang(self) -> F32 { @half_height() * @slant.abs() * 0.7 + 6.0 }

fn Hatching.strokes_a_second(self) -> F32 {
  min(speed / (2 * @half_height()), most_strokes_a_second)
}

pub fn Hatching.seconds(self) -> F32 {
  (@area.high.x - @area.low.x + 2 * @overhang()) / @gap / @strokes_a_second()
}

// No two strokes are quite the same length or quite straight, which leaves a ragged edge.
pub fn Hatching.place_at(self, seconds: F32) -> Vec2 {
  strokes = seconds * @strokes_a_second()
  unevenness =
    vec2(noise(vec2(strokes * 0.9, @area.low.x)), noise(vec2(strokes * 0.7, @area.low.y + 50)))
  climb = cos(strokes * pi) * (@half_height() + (unevenness.y - 0.5) * 30.0)
  bow = climb * climb / @half_height() * 0.08
  x = @area.low.x - @overhang() + strokes * @gap + (unevenness.x - 0.5) * 9.0
  vec2(x + climb * @slant + bow, @area.center().y - climb)
}
