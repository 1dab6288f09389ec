// A slice through the paper under the tool, much enlarged, which shows why a cell is marked or not.
// Its places have x in the page's cells, and y in microns above the back of the sheet.
import browser
import graphics as g
import shading { Rgb, Vec2, black, mix, noise, rgb, smoothstep, vec2 }
import ../play/hand { Pose, Tool }
import ../rules/desk { Desk }
import ../rules/press { Press, bevel, bevel_rise }
import ../writing/paper { spot_at }
import ./pad { page_size, paper_color }
import ./picture { Picture }
import ./props
import ./shapes { coverage }

const cells_across: F32 = 110
const lowest: F32 = 40
const highest: F32 = 330

const contact_color = rgb(1.0, 0.42, 0.04)

// `level` is the height of the tool's flat, and `flat` is that flat's radius.
pub data Loupe { tool: Tool, center: Vec2, flat: F32, level: F32 }

// `lift` is how high the tool is seen above the page.
pub fn Loupe.of(on: Desk, pose: Pose, lift: F32) -> Loupe {
  center = spot_at(pose.at)
  touch = match pose.tool {
    :pencil => on.pencil_press(center, pose.pressure)
    :pen => Press { center, flat: 1, pressure: 40 }
    :putty => desk.putty_press(center, pose.pressure)
    :finger => Press { center, flat: desk.finger_radius - bevel, pressure: 0 }
  }

  pressed = F32(touch.level(on.heights))
  level = mix(pressed, 262, lift / props.hover_height)
  Loupe {
    tool: pose.tool,
    center: vec2(F32(center.x), F32(center.y)),
    flat: F32(touch.flat),
    level,
  }
}

pub fn Loupe.draw(self, canvas: HTMLCanvasElement, page: Picture) {
  frame = g.Frame.new(canvas)
  softness = (highest - lowest) / F32(frame.height)
  frame.render_to_screen(black, (edit pass) => pass.fill(pixel => {
    at = vec2(@center.x + (pixel.uv.x - 0.5) * cells_across, mix(highest, lowest, pixel.uv.y))
    @color_at(at, page, softness)
  }))
}

fn Loupe.color_at(self, at: Vec2, page: Picture, softness: F32) -> Rgb {
  cell = page.cells.sample((vec2(at.x, @center.y) + 0.5) / page_size)
  (height, coat) = (cell.r * 255.0, cell.g)
  on_page = coverage((at.x - page_size.x / 2).abs() - page_size.x / 2, 0.3)
  in_paper = coverage(at.y - height, softness * 1.5) * on_page
  in_tool = coverage(@underside(at.x) - at.y, softness * 1.5)

  air = rgb(0.13, 0.17, 0.2).mix(rgb(0.3, 0.35, 0.37), smoothstep(highest, 150, at.y))
  graphite =
    coverage(at.y - height - coat * 26.0, softness * 1.5) * smoothstep(0, 0.02, coat) * on_page
  air
    .mix(rgb(0.004, 0.004, 0.006), graphite)
    .mix(@tool_color(at), in_tool)
    .mix(pulp_color(at, height).mix(contact_color, in_tool), in_paper)
}

// This follows Press.rise, and carries the bevel on up to make the rest of the tool. A finger is
// simply round.
fn Loupe.underside(self, x: F32) -> F32 {
  if @tool is :finger { return @level - 10.0 + (x - @center.x).powi(2) * 0.07 }
  beyond_flat = max((x - @center.x).powi(2) - @flat * @flat, 0.0)
  @level + beyond_flat * F32(bevel_rise) / (F32(bevel) * (2.0 * @flat + F32(bevel)))
}

fn Loupe.tool_color(self, at: Vec2) -> Rgb {
  base = match @tool {
    :pencil => rgb(0.045, 0.045, 0.055)
    :finger => rgb(0.66, 0.35, 0.24)
    :pen => rgb(0.5, 0.5, 0.52)
    :putty => rgb(0.16, 0.32, 0.52)
  }

  across = (at.x - @center.x) / (@flat + 10.0)
  veins = if @tool is :pencil { noise(vec2((at.x - @center.x) * 0.8, 0)) } else { 0.3 }
  base * (1.0 - across * 0.4) * (0.85 + veins * 0.3)
}

// The layers of pulp follow the surface, and are packed closer where it's been pressed down.
fn pulp_color(at: Vec2, height: F32) -> Rgb {
  layer = at.y * mix(1, 220.0 / max(height, 40.0), smoothstep(0, height, at.y) * 0.6)
  paper_color * (
    0.55 + noise(vec2(at.x * 0.12, layer * 0.22)) * 0.2
      + smoothstep(height - 90, height, at.y) * 0.3
  )
}
