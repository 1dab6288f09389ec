// A pointing hand, seen from above. Its fingertip is as gray as the graphite that's on it.
import shading {
  Quad, Rgb, Rgba, Vec2, exp, ln, mix, noise, rgb, saturate, sin, smoothstep, sqrt, vec2, vec3,
}
import ../play/clues
import ../rules/desk { Desk }
import ./props { Stance }
import ./room { Room, shadow_slant }
import ./shapes { box, capsule, coverage, over_shadow }

pub data Finger { stance: Stance, grime: F32 }

pub fn Finger.of(on: Desk, stance: Stance) -> Finger {
  Finger {
    stance,
    grime: clues.tone(F32(on.on_finger) / F32(desk.finger_cells * desk.full_coat) * 1.5),
  }
}

pub fn Finger.quad(self) -> Quad {
  Quad.stroke(@stance.tip, @stance.tip + @stance.axis * 1400, 230)
}

data Bone { from: Vec2, to: Vec2, from_radius: F32, to_radius: F32 }

fn bone(from: Vec2, to: Vec2, from_radius: F32, to_radius: F32) -> Bone {
  Bone { from, to, from_radius, to_radius }
}

// The first finger, the three that are curled under, the thumb, the back of the hand and the wrist.
const bones: [Bone; 9] = [
  bone(vec2(4, 0), vec2(92, 1), 19, 23),
  bone(vec2(92, 1), vec2(190, -8), 23, 26),
  bone(vec2(122, -47), vec2(192, -52), 23, 26),
  bone(vec2(140, -90), vec2(204, -92), 22, 24),
  bone(vec2(170, -127), vec2(222, -124), 18, 21),
  bone(vec2(158, 40), vec2(228, 46), 17, 23),
  bone(vec2(228, 46), vec2(320, -14), 23, 40),
  bone(vec2(246, -62), vec2(340, -56), 78, 62),
  bone(vec2(340, -56), vec2(460, -62), 58, 54),
]

const cuff_start: F32 = 400

// The distance to the outline of the skin. The bones blend into each other a little.
fn skin_distance(local: Vec2) -> F32 {
  var sum: F32 = 1e-20
  for part in bones {
    sum += exp(capsule(local, part.from, part.to, part.from_radius, part.to_radius) / -2.5)
  }

  ln(sum) * -2.5
}

fn sleeve_distance(local: Vec2) -> F32 {
  box(local, vec2(cuff_start, -128), vec2(2000, 8), 12) - max(local.x - cuff_start, 0.0) * 0.04
}

// The flesh on each bone is a flattened cylinder, and the thickest one shows.
fn thickness(local: Vec2) -> F32 {
  var sum: F32 = 0
  for part in bones {
    along = shapes.progress(local, part.from, part.to)
    radius = mix(part.from_radius, part.to_radius, along) + 2.0
    bulge = radius * radius - (local - part.from.mix(part.to, along)).length_squared()
    sum += exp(sqrt(max(bulge, 0.0) / radius) * 1.1)
  }

  ln(sum) * 4.5
}

pub fn Finger.color_at(self, at: Vec2, scene: Room) -> Rgba {
  local = @stance.local(at)
  under = @stance.local(at - shadow_slant * (@stance.lift + 5.0 + saturate(local.x / 220.0) * 42.0))
  shadow = coverage(
    min(skin_distance(under), sleeve_distance(under)),
    7.0 + saturate(local.x / 220.0) * 16.0,
  )

  sleeve = sleeve_distance(local)
  color =
    @skin_color(local, scene.pixel).mix(sleeve_color(local, sleeve), coverage(sleeve, scene.pixel))
  over_shadow(
    color * scene.light(at),
    coverage(min(skin_distance(local), sleeve), scene.pixel),
    shadow * 0.5,
  )
}

fn Finger.skin_color(self, local: Vec2, pixel: F32) -> Rgb {
  here = thickness(local)
  slope = vec2(thickness(local + vec2(3, 0)) - here, thickness(local + vec2(0, 3)) - here) / 3.0
  normal = vec3(-slope.x, -slope.y, 1.3).normalize_or_zero()
  lit = saturate(normal.dot(vec3(-0.5, 0.25, 0.83)))

  // The skin wrinkles over the first finger's two joints.
  joints =
    smoothstep(9, 2, (local.x - 47.0).abs()) * 0.6 + smoothstep(15, 3, (local.x - 96.0).abs())
  wrinkles = joints * smoothstep(18, 4, local.y.abs())
    * smoothstep(0.3, 1, sin(local.x * 1.1 + local.y * local.y * 0.012))
  flesh = rgb(0.3, 0.085, 0.05).mix(rgb(0.72, 0.42, 0.28), lit)
    * (0.95 + noise(local * 0.12) * 0.08 - wrinkles * 0.16)

  nail = box(local, vec2(-10, -11.5), vec2(21, 11.5), 10)
  keratin = rgb(0.76, 0.46, 0.38)
        .mix(rgb(0.88, 0.76, 0.62), smoothstep(-4, -7, local.x - local.y * local.y * 0.03))
      * (0.7 + lit * 0.3)
    + smoothstep(5, 0, capsule(local, vec2(1, 4), vec2(12, 4), 0, 0)) * 0.12
  stain = @grime * smoothstep(55, 5, local.x) * smoothstep(-17, -4, skin_distance(local))
  (flesh * (1.0 - coverage(nail - 1.5, 1.5) * 0.25))
    .mix(keratin, coverage(nail, pixel))
    .mix(rgb(0.04, 0.04, 0.045), stain * 0.9)
}

// A white cuff, and then tweed.
fn sleeve_color(local: Vec2, outside: F32) -> Rgb {
  tweed = rgb(0.05, 0.06, 0.05) * (0.6 + noise(local * 0.5) * 0.9)
  cloth = rgb(0.8, 0.78, 0.72).mix(tweed, smoothstep(0, 1.5, local.x - cuff_start - 30.0))
  cloth * mix(0.45, 1, smoothstep(0, 45, -outside))
}
