// One page of the pad, and the hand that's working on it.
import ../rules/desk { Desk }
import ../rules/press { Pressure }
import ../writing/notes { Story }
import ../writing/paper
import ../writing/stories
import ./clues { Evidence }
import ./draft { Draft }
import ./hand { Hand, Pose, Tool }
import ./region { Region }

// `page_number` counts the pages that have been torn off, and `story_number` the stories among
// them. There's a draft for as long as the hand holds the pen.
pub type Game {
  pub readonly story: Story,
  pub readonly desk: Desk,
  pub readonly evidence: List<Evidence>,
  pub readonly hand: Hand = Hand(),
  pub readonly pencil_turns: Size = 0,
  pub readonly page_number: Size = 0,
  pub readonly draft: Draft? = none,
  story_number: Size = 0,
}

pub fn Game.new() -> Game { Game.of(stories.numbered(0), 0) }

pub fn Game.of(take story: Story, grain: u16) -> Game {
  dents = paper.dents_of(story.notes)
  heights = paper.heights_of(dents, grain)
  evidence = story.notes.map(note => Evidence.of(note, dents, heights))
  Game { story, desk: Desk(heights), evidence }
}

// The page below has the dents of what the player wrote, or else those of the next story.
pub fn Game.tear_off(edit self) {
  if @draft.take() is some(written) and not written.lines.is_empty() {
    @turn_to(written.story())
  } else {
    @story_number += 1
    @turn_to(stories.numbered(@story_number))
  }
}

// Each page comes with a new pencil, a clean finger and fresh putty.
fn Game.turn_to(edit self, take story: Story) {
  page_number = @page_number + 1
  self = Game {
    ..Game.of(story, u16.wrap(page_number)),
    hand: @hand,
    pencil_turns: @pencil_turns,
    page_number,
    story_number: @story_number,
  }
}

// Whether tearing off the page would throw away some of the player's work.
pub fn Game.is_under_way(self) -> Bool {
  @desk.on_pencil < desk.supply and @evidence.any(note => note.has_any(:hidden))
}

// Taking up the pen starts a fresh sheet, and putting it down tears that sheet away.
pub fn Game.move_hand(edit self, pose: Pose) {
  if pose.tool is :pen and @draft is none {
    @turn_to(draft.blank_sheet())
    @draft = Draft()
  } else if pose.tool is not :pen and @draft is not none {
    @tear_off()
  }

  if edit @draft is some(writing) { writing.follow(pose) }
  @hand.move(edit @desk, pose)
}

// The hand takes up a tool where it is, without waiting for the pointer to move.
pub fn Game.hold(edit self, tool: Tool, pressure: Pressure) {
  @move_hand(Pose { ..@hand.pose, tool, pressure })
}

pub fn Game.lift_hand(edit self) { @move_hand(Pose { ..@hand.pose, is_down: false }) }

pub fn Game.turn_pencil(edit self) {
  @desk.turn_pencil()
  @pencil_turns += 1
}

// Looks over the page for clues that have come up, or been crushed.
pub fn Game.examine(edit self) {
  for edit note in @evidence {
    for edit clue in note.clues { clue.examine(@desk) }
  }
}

// The part of the page that has changed since this was last called.
pub fn Game.take_changes(edit self) -> Region? { @hand.take_changes() }
