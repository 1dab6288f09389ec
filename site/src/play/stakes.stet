// What the player would lose by leaving a page, who asks them first, and why. The game works out
// its stake and holds back whatever would lose it, and departures.stet puts the questions.
import ../writing/mystery { Mystery }
import ../writing/typing { Field }
import ./draft { Draft }
import ./hand { Tool }

// Whose writing is on the pad.
pub type Origin = story | draft | own_mystery | received_mystery

// What the player has to lose.
pub type Stake =
  | nothing
  // A story that they've shaded, or a mystery that they received, has more to read.
  | unread_notes
  // Their sheets are on the pad, with some typing but no ink or note.
  | only_typing
  // Their sheets are on the pad, with ink or a note.
  | sheets
  // It counts even once it has been read, since its sheets would go with it.
  | own_mystery

pub type Exit = tearing | pen_down | pen_up | reload

// Whether leaving that way has to wait for the player to agree.
pub table Stake.stops(self, exit: Exit) -> Bool {
  :nothing                                | _         => false
  // "Next page", "Pen" and a link throw everything away, so a dialog asks. The ghost can't ask, so
  // it leaves the page on the pad.
  _                                       | :tearing  => true
  // Another tool or "Watch" turns the sheets into dents, and keeps them for "Edit". But sheets that
  // leave no dent make no mystery, so a dialog asks.
  :only_typing                            | :pen_down => true
  // The pen goes back to the player's sheets, as "Edit" has it do, or else to a fresh one. No
  // button picks it up from an unread page without tearing, so nobody asks, and the game just
  // refuses.
  :unread_notes                           | :pen_up   => true
  // Nothing is saved when the tab is reloaded, closed or left. The browser asks about what the
  // player wrote, but not about a story or a link, which can be opened again.
  :only_typing or :sheets or :own_mystery | :reload   => true
  _                                       | _         => false
}

pub fn stake_in(writing: Draft) -> Stake {
  if writing.has_dents() { :sheets } else if writing.has_typing() { :only_typing } else { :nothing }
}

// What keeps the pen in hand. A field that stands refused, on the sheet with that number, has to be
// mended before there's any question.
pub type Hitch = mend(Field, Size) | ask

pub fn hitch_in(writing: Draft) -> Hitch? {
  if writing.first_refused() is some((field, number)) { return :mend(field, number) }
  if stake_in(writing).stops(:pen_down) { :ask } else { none }
}

// The ways to leave a page that a dialog may ask about.
pub type Departure = next_page | fresh_sheets | received(Mystery) | pen_down(Handover)

// What the pen is put down for.
pub type Handover = tool(Tool) | ghost

pub table Departure.question(self) -> Str {
  :received(_) => "Tear off this page, and open the link?"
  else         => "Tear off this page?"
}

pub table Departure.warning(self, from: Origin) -> Str {
  :pen_down(_) | _                           => "Your sheets have no ink or note, so what you typed will go with them."
  _            | :draft or :own_mystery      => "The sheets that you wrote will go with it."
  _            | :story or :received_mystery => "There are notes on it that haven't been read."
}
