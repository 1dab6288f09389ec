// The page's copy of the draft. Each revision is made here at once, and by the game at its next
// turn, so that a field never lags behind the typing. New ink only goes to the game.
import shading { Vec2 }
import widgets/toasts
import ./controls
import ./play/draft { Draft, Revision }
import ./play/hand
import ./writing/paper
import ./writing/typing { Field }

pub var shown: Draft? = none

// It tells one draft from the next, even if nothing was shown between them.
pub var page_number: Size = 0

// Whether the next press on the pad says where the note starts, in place of drawing.
pub var is_placing = false

pub fn open(take writing: Draft?, on_page: Size) {
  (@shown, @page_number, @is_placing) = (writing, on_page, false)
}

pub fn toggle_placing() { @is_placing = not @is_placing }

pub fn place_note(at: Vec2) {
  if hand.is_on_page(at) { revise(:place_note(paper.spot_at(at))) }
}

pub fn finish_placing() {
  if @is_placing { focus_note() }
  @is_placing = false
}

// Whatever is typed next then isn't taken for shortcuts. On a phone it would only raise the
// keyboard.
pub fn focus_note() {
  if not Window.matches_media("(pointer: coarse)") { Window.focus("note") }
}

pub fn revise(change: Revision) {
  if edit @shown is some(writing) {
    writing.revise(change)
    controls.send(:revise(change))
  }
}

// Takes the player to a field that stands refused, on the sheet with that number.
pub fn send_to_mend(field: Field, number: Size) {
  revise(:show(number))
  Window.focus(field.name)
  toasts.show("Mend the {field.name} before you tear off the sheets.", kind: :warning)
}
