// One page of the pad, and the hand that's working on it.
import ../rules/desk { Desk }
import ../writing/notes { Story }
import ../writing/paper
import ../writing/stories
import ./hand { Hand, Pose }
import ./region { Region }

pub type Game {
  pub readonly story: Story,
  pub readonly desk: Desk,
  pub readonly hand: Hand = Hand(),
}

pub fn Game.new() -> Game {
  story = stories.numbered(0)
  Game { story, desk: Desk(paper.dented_by(story.notes, 0)) }
}

pub fn Game.move_hand(edit self, pose: Pose) { @hand.move(edit @desk, pose) }

// The part of the page that has changed since this was last called.
pub fn Game.take_changes(edit self) -> Region? { @hand.take_changes() }
