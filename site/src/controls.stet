// What the player has chosen and done. Handlers leave it here, and the next frame takes it.
import browser
import shading { Vec2, vec2 }
import ./drafting
import ./placement { Placement }
import ./play/hand { Pose, Tool }
import ./play/settings { Settings }
import ./play/stylus
import ./play/turn { Input }
import ./rules/press { Pressure }

pub var tool = Tool.pencil

var settings = Settings()
live setting = @settings.pressure_of(@tool)

// A stylus that feels force overrides the setting, but only while it's on the paper.
var stylus_pressure: Pressure? = none
pub live pressure = @stylus_pressure else @setting

// Whether the ghost has the tools. It starts with them, unless the player would rather keep still.
pub var is_watching = not Window.matches_media("(prefers-reduced-motion: reduce)")

// The places of the moves in these are in the canvas's pixels.
var inputs: List<Input> = []
var wheel_carry = 0.0

// The pointer that put the tool down, until all of its buttons are up. It holds the tool down only
// while it's pressing, and any other finger on the screen is ignored meanwhile.
var holder: Int? = none
pub var is_held_down = false

pub fn take_inputs() -> List<Input> { replace(edit @inputs, []) }

// With no GPU the player can't see what a tool does. What they type or agree to can wait for one.
pub fn drop_strokes() {
  @inputs.retain(input => input is :revise(_) | :leave(_, _) | :start_watching)
}

pub fn send(input: Input) { @inputs.push(input) }

pub fn toggle_watching() {
  @is_watching = not @is_watching
  if @is_watching { send(:start_watching) }
}

// Shows what the ghost is holding, and leaves that for the player to take over.
pub fn mirror(pose: Pose) {
  @tool = pose.tool
  @settings.set(pose.tool, pose.pressure)
}

// The game has the last word on which tool is in hand.
pub fn keep(held: Tool) { @tool = held }

pub fn choose(chosen: Tool) { (@tool, @is_watching) = (chosen, false) }

pub fn set_pressure(wanted: Int) {
  @settings.set(@tool, wanted.clamp(0, 100))
  @is_watching = false
  if @is_held_down { send(:press(@tool, @pressure)) }
}

pub fn add_pressure(steps: Int) { set_pressure(@setting + steps) }

// A trackpad sends many small turns, so what's too little for a step is carried over.
pub fn wheel(event: PointerEvent) {
  if event.ctrl { return }

  // A small window would scroll as well.
  event.prevent_default()
  @wheel_carry -= event.dy / 25.0
  steps = @wheel_carry.to_int_clamped(-10, 10)
  @wheel_carry = (@wheel_carry - F64(steps)).clamp(-1.0, 1.0)
  add_pressure(steps)
}

// How many cells each key moves the tool.
table step_for(key: Str) -> Vec2? {
  "ArrowLeft"  => vec2(-10, 0)
  "ArrowRight" => vec2(10, 0)
  "ArrowUp"    => vec2(0, -10)
  "ArrowDown"  => vec2(0, 10)
  else         => none
}

// An arrow moves the tool above the paper, or with Shift along it.
pub fn key_down(event: KeyEvent) {
  at = step_for(event.key) else return
  if event.ctrl or event.alt or event.meta or @is_held_down { return }

  event.prevent_default()
  @is_watching = false
  send(:step(Pose { tool: @tool, at, pressure: @pressure, is_down: event.shift }))
}

pub fn pointer_down(event: PointerEvent) {
  if not @is_held_down and event.button == 0 { (@holder, @is_watching) = (event.id, false) }
  pointer_move(event)
}

pub fn let_go() {
  (@holder, @is_held_down, @stylus_pressure) = (none, false, none)
}

// A menu may take the release, and then the canvas only hears that it has lost the pointer.
pub fn pointer_up(event: PointerEvent) {
  if @holder != event.id { return }
  set_held_down(false)
  @holder = none
  pointer_move(event)
}

fn set_held_down(is_down: Bool) {
  if @is_held_down and not is_down {
    @stylus_pressure = none
    drafting.finish_placing()
  }

  @is_held_down = is_down
}

// Whether the left button, the tip or the finger is down. While another button is held, the browser
// reports a change in that as a move.
fn is_pressing(event: PointerEvent) -> Bool {
  browser.event_of(event.handle)?.as<MouseEvent>() is some(native) and native.buttons & 1 == 1
}

pub fn pointer_move(event: PointerEvent) {
  if @holder == event.id { set_held_down(is_pressing(event)) }
  if @is_watching or (@is_held_down and @holder != event.id) { return }

  if event.pen and @is_held_down {
    @stylus_pressure = stylus.felt_pressure(@stylus_pressure, event.pressure)
  }

  at = vec2(F32(event.x), F32(event.y))
  if drafting.is_placing and @is_held_down { drafting.place_note(Placement.measure().to_cells(at)) }

  is_down = @is_held_down and not drafting.is_placing
  send(:move(Pose { tool: @tool, at, pressure: @pressure, is_down }))
}
