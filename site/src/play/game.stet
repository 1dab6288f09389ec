// One page of the pad, and the hand that's working on it.
import ../rules/desk { Desk }
import ../writing/notes { Story }
import ../writing/paper
import ../writing/stories
import ./clues { Evidence }
import ./hand { Hand, Pose, Tool }
import ../rules/press { Pressure }
import ./region { Region }

pub type Game {
  pub readonly story: Story,
  pub readonly desk: Desk,
  pub readonly evidence: List<Evidence>,
  pub readonly hand: Hand = Hand(),
  pub readonly pencil_turns: Size = 0,
}

pub fn Game.new() -> Game { Game.of(stories.numbered(0), 0) }

pub fn Game.of(take story: Story, grain: u16) -> Game {
  dents = paper.dents_of(story.notes)
  heights = paper.heights_of(dents, grain)
  evidence = story.notes.map(note => Evidence.of(note, dents, heights))
  Game { story, desk: Desk(heights), evidence }
}

pub fn Game.move_hand(edit self, pose: Pose) { @hand.move(edit @desk, pose) }

// The hand takes up a tool where it is, without waiting for the pointer to move.
pub fn Game.hold(edit self, tool: Tool, pressure: Pressure) {
  @move_hand(Pose { ..@hand.pose, tool, pressure })
}

pub fn Game.turn_pencil(edit self) {
  @desk.turn_pencil()
  @pencil_turns += 1
}

// Looks over the page for clues that have come up, or been crushed.
pub fn Game.examine(edit self) {
  for edit note in @evidence {
    for edit clue in note.clues { clue.examine(@desk) }
  }
}

// The part of the page that has changed since this was last called.
pub fn Game.take_changes(edit self) -> Region? { @hand.take_changes() }
