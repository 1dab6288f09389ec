// Where the tools are seen. Each glides between its place on the desk and the hand.
import shading { Quad, Vec2, direction, exp, mix, smoothstep, vec2 }
import ../play/hand { Pose, Tool }
import ./room { shadow_slant }
import ./shapes { capsule, coverage, progress }

// `tip` is the part that touches the paper, and `axis` points from there along the tool. `held` is
// 1.0 in the hand and 0.0 on the desk, and `lift` is the tip's height in cells.
pub data Stance { tip: Vec2, axis: Vec2, held: F32, lift: F32 }

// A place in the tool's own frame: x is along it from the tip, and y is across it.
pub fn Stance.local(self, at: Vec2) -> Vec2 { (at - @tip).rotate(vec2(@axis.x, -@axis.y)) }

// Room for a pencil or a pen, and its shadow.
pub fn Stance.rod_quad(self, length: F32) -> Quad {
  Quad.stroke(@tip, @tip + @axis * length, 40.0 + @held * 120.0)
}

// In the hand its far end is raised, so the shadow parts from it and blurs.
pub fn Stance.rod_shadow(self, at: Vec2, length: F32, radius: F32) -> F32 {
  from = @tip + shadow_slant * (@lift + 2.0)
  raised = vec2(-0.3, 0.8) * (@held * length * 0.26)
  to = @tip + @axis * (length - radius) + raised + shadow_slant * (@lift + 12.0)
  along = progress(at, from, to)
  half_width = mix(2, radius, shading.saturate(along * length / 66.0))
  blur = 3.0 + @lift * 0.25 + along * @held * 20.0
  coverage(capsule(at, from, to, half_width, half_width), blur) * (0.6 - along * @held * 0.28)
}

// A finger's home is out of sight.
table home(tool: Tool) -> Vec2 {
  :pencil => vec2(-38, 170)
  :finger => vec2(900, 1900)
  :putty  => vec2(-72, 76)
  :pen    => vec2(-84, 205)
}

pub const hover_height: F32 = 14

// `grip` is where the hand last had it.
pub type Prop {
  pub readonly tool: Tool,
  grip: Vec2 = Vec2.zero(),
  held: F32 = 0.0,
  lift: F32 = 0.0,
}

pub fn Prop.new(tool: Tool) -> Prop { Prop { tool } }

pub fn Prop.follow(edit self, pose: Pose, seconds: F32) {
  is_held = pose.tool == @tool
  if is_held { @grip = pose.at }
  @held = shading.saturate(@held + (if is_held { seconds } else { -seconds }) * 3.2)
  wanted_lift: F32 = if is_held and not pose.is_down { hover_height } else { 0 }
  @lift = mix(wanted_lift, @lift, exp(seconds * -25.0))
}

// The wrist is the pivot, so a tool in the hand swings a little as it crosses the page.
pub fn Prop.stance(self) -> Stance {
  held = smoothstep(0, 1, @held)
  in_hand = (if @tool is :finger { F32(1.12) } else { 0.8 }) + (@grip.x - 400.0) * 0.00035
  Stance {
    tip: home(@tool).mix(@grip, held),
    axis: direction(mix(1.62, in_hand, held)),
    held,
    lift: @lift,
  }
}
