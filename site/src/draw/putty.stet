// A lump of kneaded putty, which marbles and darkens as it takes up graphite.
import shading {
  Quad, Rgba, Vec2, exp, mix, noise, rgb, saturate, sin, smoothstep, sqrt, vec2, vec3,
}
import ../rules/desk { Desk }
import ./props { Stance }
import ./room { Room, shadow_slant }
import ./shapes { coverage, over_shadow }

pub data Putty { stance: Stance, grime: F32 }

// The first few dabs show most, so the grime goes by a square root.
pub fn Putty.of(on: Desk, stance: Stance) -> Putty {
  Putty { stance, grime: 1.0 - exp(sqrt(F32(on.on_putty) / F32(desk.supply)) * -4.0) }
}

pub fn Putty.quad(self) -> Quad { Quad.square(@stance.tip, 80) }

// It spreads when it's pressed down.
fn Putty.distance(self, local: Vec2) -> F32 {
  radius = 24.0 + noise(local.normalize_or_zero() * 1.1 + 5.0) * 15.0 - @stance.lift * 0.15
  local.length() - radius
}

// A dome, with lumps and the hollow that a thumb has left.
fn Putty.thickness(self, local: Vec2) -> F32 {
  from_thumb = ((local - vec2(5, -2)) * vec2(0.8, 1.1)).length()
  hollow = smoothstep(18, 2, from_thumb)
  to_rim = local.length() / (local.length() - @distance(local))
  sqrt(max(1.05 - to_rim * to_rim, 0.0)) * 22.0
    + noise(local * 0.1 + 9.0) * 4.0
    - hollow * (7.0 + sin(from_thumb * 2.2) * 0.2)
}

pub fn Putty.color_at(self, at: Vec2, scene: Room) -> Rgba {
  local = @stance.local(at)
  here = @thickness(local)
  slope = vec2(
    @thickness(@stance.local(at + vec2(1, 0))) - here,
    @thickness(@stance.local(at + vec2(0, 1))) - here,
  )
  lit = saturate(vec3(-slope.x, -slope.y, 1).normalize_or_zero().dot(vec3(-0.4, -0.5, 0.77)))

  marbling = noise(local * vec2(0.06, 0.2) + noise(local * 0.07) * 3.0)
  dirt = smoothstep(0.1, 0.9, @grime * (0.7 + marbling * 1.3))
  color = rgb(0.3, 0.45, 0.6).mix(rgb(0.045, 0.05, 0.06), dirt) * mix(0.25, 1.1, lit)
    + lit.powi(24) * 0.05

  shadow = coverage(
    @distance(@stance.local(at - shadow_slant * (@stance.lift + 10.0))),
    8.0 + @stance.lift * 0.4,
  )
  over_shadow(color * scene.light(at), coverage(@distance(local), scene.pixel), shadow * 0.6)
}
