// One page of the pad, and the hand that's working on it.
import ../rules/desk { Desk }
import ../rules/press { Heights, Pressure }
import ../writing/notes { Story }
import ../writing/paper
import ../writing/stories
import ./clues { Evidence }
import ./draft { Draft }
import ./hand { Hand, Pose, Tool }
import ./region { Region }

// `page_number` counts the pages that have been torn off, and `story_number` the stories among
// them. There's a draft for as long as the hand holds the pen. `as_new` is the paper
// before any tool had touched it.
pub type Game {
  pub readonly story: Story,
  pub readonly desk: Desk,
  pub readonly evidence: List<Evidence>,
  pub readonly hand: Hand = Hand(),
  pub readonly pencil_turns: Size = 0,
  pub readonly page_number: Size = 0,
  pub readonly draft: Draft? = none,
  story_number: Size = 0,
  as_new: ProofOnly<Heights>,
}
  // No word is read on a page that has had no graphite, or called crushed where nothing has pressed
  // the paper down.
  claim every note in @evidence { note.is_true_to(@as_new, @desk) }

pub fn Game.new() -> Game { Game.of(stories.numbered(0), 0) }

pub fn Game.of(take story: Story, grain: u16) -> Game {
  claim result.is_untouched() and result.as_new == result.desk.heights

  dents = paper.dents_of(story.notes)
  heights = paper.heights_of(dents, grain)
  evidence = story.notes.map(note => Evidence.of(note, dents, heights))
  Game { story, as_new: proof_only(heights), desk: Desk(heights), evidence }
}

// The pencil is whole, and the card is blank.
pub spec fn Game.is_untouched(self) -> Bool {
  @desk.on_pencil == desk.supply and every note in @evidence {
    every clue in note.clues { clue.finding == :hidden }
  }
}

// The page below has the dents of what the player wrote, or else those of the next story.
pub fn Game.tear_off(edit self) {
  if @draft.take() is some(written) and not written.lines.is_empty() {
    @turn_to(written.story())
  } else {
    @story_number += 1
    @turn_to(stories.numbered(@story_number))
  }
}

// Each page comes with a new pencil, a clean finger and fresh putty.
fn Game.turn_to(edit self, take story: Story) {
  page_number = @page_number + 1
  self = Game {
    ..Game.of(story, u16.wrap(page_number)),
    hand: @hand,
    pencil_turns: @pencil_turns,
    page_number,
    story_number: @story_number,
  }
}

// Whether tearing off the page would throw away some of the player's work.
pub fn Game.is_under_way(self) -> Bool {
  @desk.on_pencil < desk.supply and @evidence.any(note => note.has_any(:hidden))
}

// Taking up the pen starts a fresh sheet, and putting it down tears that sheet away.
pub fn Game.move_hand(edit self, pose: Pose) {
  if pose.tool is :pen and @draft is none {
    @turn_to(draft.blank_sheet())
    @draft = Draft()
  } else if pose.tool is not :pen and @draft is not none {
    @tear_off()
  }

  if edit @draft is some(writing) { writing.follow(pose) }
  @hand.move(edit @desk, pose)
}

// The hand takes up a tool where it is, without waiting for the pointer to move.
pub fn Game.hold(edit self, tool: Tool, pressure: Pressure) {
  @move_hand(Pose { ..@hand.pose, tool, pressure })
}

pub fn Game.lift_hand(edit self) { @move_hand(Pose { ..@hand.pose, is_down: false }) }

pub fn Game.turn_pencil(edit self) {
  @desk.turn_pencil()
  @pencil_turns += 1
}

// Looks over the page for clues that have come up, or been crushed.
pub fn Game.examine(edit self) {
  claim identical(self, Game { ..old self, evidence: @evidence })
  claim @evidence.size == old @evidence.size
    and every k, note in @evidence { note.follows_from((old @evidence)[k], @desk) }

  for edit note in @evidence { note.examine(@desk) }
  prove every k, note in @evidence { note.is_true_to(@as_new, @desk) } by {
    clues.looking_invents_nothing(note, (old @evidence)[k], @as_new, @desk)
  }
}

// The part of the page that has changed since this was last called.
pub fn Game.take_changes(edit self) -> Region? { @hand.take_changes() }
