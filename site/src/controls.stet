// What the player has chosen and done. Handlers leave it here, and the next frame takes it.
import browser
import shading { Vec2, vec2 }
import ./drafting
import ./placement { Placement }
import ./play/grip { Grip }
import ./play/hand { Pose, Tool }
import ./play/settings { Settings }
import ./play/turn { Input }
import ./rules/press { Pressure }

pub var tool = Tool.pencil

var settings = Settings()
live setting = @settings.pressure_of(@tool)

var grip = Grip.free
pub live is_held_down = @grip is :down(_, _)

// A stylus that feels force overrides the setting, but only while it's on the paper.
pub live pressure = @grip.stylus_pressure() else @setting

// Whether the ghost has the tools. It starts with them, unless the player would rather keep still.
pub var is_watching = not Window.matches_media("(prefers-reduced-motion: reduce)")

// The places of the moves in these are in the canvas's pixels.
var inputs: List<Input> = []
var wheel_carry = 0.0

pub fn take_inputs() -> List<Input> { replace(edit @inputs, []) }

// With no GPU the player can't see what a tool or an undo does, so those are dropped. What they
// type or agree to can wait for one.
pub fn drop_inputs_needing_gpu() { @inputs.retain(input => not needs_gpu(input)) }

table needs_gpu(input: Input) -> Bool {
  :move(_) or :step(_) or :press(_, _) or :turn_pencil or :undo => true
  :revise(_) or :leave(_, _) or :start_watching                 => false
}

pub fn send(input: Input) { @inputs.push(input) }

pub fn toggle_watching() {
  @is_watching = not @is_watching
  if @is_watching { send(:start_watching) }
}

// Shows what the ghost is holding, and leaves that for the player to take over.
pub fn mirror(pose: Pose) {
  @tool = pose.tool
  @settings.set(pose.tool, pose.pressure)
}

// The game has the last word on which tool is in hand.
pub fn keep(held: Tool) { @tool = held }

pub fn choose(chosen: Tool) { (@tool, @is_watching) = (chosen, false) }

pub fn set_pressure(wanted: Int) {
  @settings.set(@tool, wanted.clamp(0, 100))
  @is_watching = false
  if @is_held_down { send(:press(@tool, @pressure)) }
}

pub fn add_pressure(steps: Int) { set_pressure(@setting + steps) }

// A trackpad sends many small turns, so what's too little for a step is carried over.
pub fn wheel(event: PointerEvent) {
  if event.ctrl { return }

  // A small window would scroll as well.
  event.prevent_default()
  @wheel_carry -= event.dy / 25.0
  steps = @wheel_carry.to_int_clamped(-10, 10)
  @wheel_carry = (@wheel_carry - F64(steps)).clamp(-1.0, 1.0)
  add_pressure(steps)
}

// How many cells each key moves the tool.
table step_for(key: Str) -> Vec2? {
  "ArrowLeft"  => vec2(-10, 0)
  "ArrowRight" => vec2(10, 0)
  "ArrowUp"    => vec2(0, -10)
  "ArrowDown"  => vec2(0, 10)
  else         => none
}

// An arrow moves the tool above the paper, or with Shift along it.
pub fn key_down(event: KeyEvent) {
  at = step_for(event.key) else return
  if event.ctrl or event.alt or event.meta or @is_held_down { return }

  event.prevent_default()
  @is_watching = false
  send(:step(Pose { tool: @tool, at, pressure: @pressure, is_down: event.shift }))
}

// ## The pointer
//
// Each event first settles the grip, and then carries the tool to where the pointer is.

pub fn pointer_down(event: PointerEvent) {
  if event.button == 0 and not @is_held_down {
    @is_watching = false
    change_grip(:lifted(event.id))
  }

  pointer_move(event)
}

// While another button is held, the browser reports a press or a release of the left one as a move.
pub fn pointer_move(event: PointerEvent) {
  if @grip.is_by(event.id) { change_grip(grip_shown_by(event)) }
  carry_tool(event)
}

// A menu may take the release, and then the canvas only hears that it has lost the pointer.
pub fn pointer_up(event: PointerEvent) {
  if not @grip.is_by(event.id) { return }
  change_grip(:free)
  carry_tool(event)
}

// The player's own lifting of the tool settles where a note that they're placing starts.
fn change_grip(next: Grip) {
  if @is_held_down and next is not :down(_, _) { drafting.finish_placing() }
  @grip = next
}

// A link is taking the page from under the pointer, which has to press again to mark the new one.
// The sheets are going too, so there's no note to settle.
pub fn forget_pointer() { @grip = :free }

// The ghost sets its own pressure, so a stylus's force isn't read while it has the tools.
fn grip_shown_by(event: PointerEvent) -> Grip {
  if not is_pressing(event) { return :lifted(event.id) }
  @grip.pressed(event.id, force: if event.pen and not @is_watching { event.pressure } else { none })
}

// Whether the left button, the tip or the finger is down.
fn is_pressing(event: PointerEvent) -> Bool {
  browser.event_of(event.handle)?.as<MouseEvent>() is some(native) and native.buttons & 1 == 1
}

// A press that places the note leaves the pen above the paper.
fn carry_tool(event: PointerEvent) {
  if @is_watching or @grip.shuts_out(event.id) { return }

  at = vec2(F32(event.x), F32(event.y))
  if drafting.is_placing and @is_held_down { drafting.place_note(Placement.measure().to_cells(at)) }

  is_down = @is_held_down and not drafting.is_placing
  send(:move(Pose { tool: @tool, at, pressure: @pressure, is_down }))
}
