// What the player has chosen and done. Handlers leave it here, and the next frame takes it.
import shading { Vec2, vec2 }
import ./play/hand { Tool }
import ./rules/press { Pressure }

// `at` is in the window's pixels.
pub type Input = point(at: Vec2, is_down: Bool)

pub var tool = Tool.pencil
pub var pressure: Pressure = 30

var inputs: List<Input> = []

// The pointer that's holding the tool down. Any other finger on the screen is ignored meanwhile.
var holder: Int? = none

pub fn take_inputs() -> List<Input> { replace(edit @inputs, []) }

pub fn pointer_down(event: PointerEvent) {
  if @holder is none and event.button == 0 { @holder = event.id }
  pointer_move(event)
}

pub fn pointer_up(event: PointerEvent) {
  if @holder == event.id { @holder = none }
  pointer_move(event)
}

pub fn pointer_move(event: PointerEvent) {
  if @holder is some(id) and id != event.id { return }
  @inputs.push(:point(vec2(F32(event.client_x), F32(event.client_y)), @holder is not none))
}
