// What the player is writing with the pen, on the sheet above the one that they'll shade.
import shading { Vec2 }
import ../writing/handwriting { Figure }
import ../writing/notes { Note, Story }
import ../writing/strokes { Stroke }
import ./hand { Pose }

// A pen that moves less than this many cells hasn't drawn a new line yet.
const shortest_line: F32 = 2

// The ink is in short straight lines, which are only ever added. `nib` is where the last one ended,
// while the pen is still on the paper.
pub type Draft { pub readonly lines: List<Stroke> = [], nib: Vec2? = none }

pub fn Draft.new() -> Draft { Draft {} }

pub fn Draft.follow(edit self, pose: Pose) {
  if not pose.is_down or not hand.is_on_page(pose.at) {
    @nib = none
    return
  }

  if @nib is some(from) and (pose.at - from).length() < shortest_line { return }
  @lines.push([@nib else pose.at, pose.at])
  @nib = pose.at
}

pub fn blank_sheet() -> Story {
  Story {
    letterhead: "A FRESH SHEET",
    setting: "Write or draw whatever you like. The pen dents the sheet below.",
    ending: "Then pick up the pencil, and this sheet is torn away.",
    notes: [],
  }
}

// The story of the page underneath.
pub fn Draft.story(self) -> Story {
  Story {
    letterhead: "THE SHEET BELOW",
    setting: "Your note has gone. Hand the pencil to someone who didn't see it.",
    ending: "There it is. Next time, tear off the page before you write.",
    notes: [
      Note {
        kind: :drawing,
        sheets_above: 1,
        figures: [Figure { text: "your own hand", strokes: @lines }],
      },
    ],
  }
}
