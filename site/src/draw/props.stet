// Where the tools are seen. Each glides between its place on the desk and the hand.
import shading { Quad, Vec2, direction, exp, mix, smoothstep, vec2 }
import ../play/hand { Pose, Tool }

// `tip` is the part that touches the paper, and `axis` points from there along the tool. `held` is
// 1.0 in the hand and 0.0 on the desk, and `lift` is the tip's height in cells.
pub data Stance { tip: Vec2, axis: Vec2, held: F32, lift: F32 }

// A place in the tool's own frame: x is along it from the tip, and y is across it.
pub fn Stance.local(self, at: Vec2) -> Vec2 { (at - @tip).rotate(vec2(@axis.x, -@axis.y)) }

pub fn Stance.quad(self, length: F32, margin: F32) -> Quad {
  Quad.stroke(@tip, @tip + @axis * length, margin)
}

// A finger's home is out of sight.
table home(tool: Tool) -> Vec2 {
  :pencil => vec2(-50, 170)
  :finger => vec2(900, 1900)
  :putty  => vec2(-72, 76)
}

pub const hover_height: F32 = 14

// `grip` is where the hand last had it.
pub type Prop { tool: Tool, grip: Vec2 = Vec2.zero(), held: F32 = 0.0, lift: F32 = 0.0 }

pub fn Prop.new(tool: Tool) -> Prop { Prop { tool } }

pub fn Prop.follow(edit self, pose: Pose, seconds: F32) {
  is_held = pose.tool == @tool
  if is_held { @grip = pose.at }
  @held = shading.saturate(@held + (if is_held { seconds } else { -seconds }) * 3.2)
  wanted_lift: F32 = if is_held and not pose.is_down { hover_height } else { 0 }
  @lift = mix(wanted_lift, @lift, exp(seconds * -25.0))
}

// The wrist is the pivot, so a tool in the hand swings a little as it crosses the page.
pub fn Prop.stance(self) -> Stance {
  held = smoothstep(0, 1, @held)
  in_hand = (if @tool is :finger { F32(1.12) } else { 0.8 }) + (@grip.x - 400.0) * 0.00035
  Stance {
    tip: home(@tool).mix(@grip, held),
    axis: direction(mix(1.62, in_hand, held)),
    held,
    lift: @lift,
  }
}
