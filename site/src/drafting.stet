// The page's copy of the draft. Each revision is made here at once, and by the game at its next
// turn, so that a field never lags behind the typing. New ink only goes to the game.
import widgets/toasts
import ./controls
import ./play/draft { Draft, Revision }

pub var shown: Draft? = none

pub fn open(take writing: Draft?) { @shown = writing }

pub fn revise(change: Revision) {
  if edit @shown is some(writing) {
    writing.revise(change)
    controls.send(:revise(change))
  }
}

// If anything stands refused, this takes the player to it.
pub fn can_put_pen_down() -> Bool {
  (field, number) = @shown?.first_refused() else return true
  revise(:show(number))
  Window.focus(field.name)
  toasts.show("Mend the {field.name} before you tear off the sheets.", kind: :warning)
  false
}
