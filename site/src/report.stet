// What the panels show of the game. The game itself is far too large to keep in a var.
import ./play/clues { Evidence, Finding }
import ./play/game { Game }
import ./play/stakes { Origin, Stake }
import ./rules/press { Flat }
import ./writing/notes { Kind, SheetsAbove }

pub data Word { text: Text, finding: Finding }
pub data Entry { kind: Kind, sheets_above: SheetsAbove, words: List<Word> }

pub table Holder | label: Str {
  pencil         | "Pencil"
  paper          | "Paper"
  finger         | "Finger"
  putty          | "Putty"
}

pub data Holding { key holder: Holder, units: Int }

pub data Findings { title: Text, setting: Text, entries: List<Entry>, verdict: Text }

// `publish` sets these a few times a second, and at once for a new page.
pub var findings: Findings? = none
pub var holdings: List<Holding> = []
pub var pencil_flat: Flat? = none
pub var origin = Origin.story
pub var stake = Stake.nothing

// `follow_hand` sets these at every frame, so that the Undo button doesn't lag behind the hand, and
// a reload can't take a line that has just been drawn.
pub var can_undo = false
pub var has_ink = false

pub fn follow_hand(playing: Game) {
  @can_undo = playing.can_undo()
  @has_ink = playing.draft is some(writing) and writing.has_ink()
}

// With no GPU, the player couldn't see what an undo did.
pub fn withhold_undo() { @can_undo = false }

pub fn publish(playing: Game) {
  @findings = Findings {
    title: playing.story.letterhead,
    setting: playing.story.setting,
    entries: playing.evidence.map(entry_for),
    verdict: verdict_on(playing),
  }

  (@origin, @stake) = (playing.origin(), playing.stake())
  on = playing.desk
  @pencil_flat = on.flat
  @holdings = [
    Holding { holder: :pencil, units: on.on_pencil },
    Holding { holder: :paper, units: on.on_paper() },
    Holding { holder: :finger, units: on.on_finger },
    Holding { holder: :putty, units: on.on_putty },
  ]
}

fn entry_for(note: Evidence) -> Entry {
  words = note.clues.map(clue => Word { text: clue.text, finding: clue.finding })
  Entry { kind: note.kind, sheets_above: note.sheets_above, words }
}

fn verdict_on(playing: Game) -> Text {
  total = playing.evidence.size
  recovered = playing.evidence.count(note => note.is_all(:read))
  crushed = playing.evidence.count(note => note.has_any(:lost))
  damaged = playing.evidence.count(note => note.has_any(:damaged) and not note.has_any(:lost))
  if recovered == total { return playing.story.ending }

  var verdict = "{recovered} of {total} recovered."
  if crushed > 0 { verdict.add(" {crushed} crushed for good.") }
  if damaged > 0 { verdict.add(" {damaged} damaged.") }
  if playing.desk.on_pencil == 0 { verdict.add(" The pencil is used up.") }
  verdict
}
