// What the player is writing with the pen, on the sheet above the one that they'll shade.
import shading { Vec2 }
import ../writing/handwriting { Figure }
import ../writing/notes { Note, Story }
import ../writing/strokes { Stroke }
import ./hand { Pose }

// A pen that moves less than this many cells hasn't drawn a new line yet.
const shortest_line: F32 = 2

// The ink is in short straight lines, which are only ever added. `nib` is where the pen had got to,
// on the page or off it, while it's still down.
pub type Draft { pub readonly lines: List<Stroke> = [], nib: Vec2? = none }

pub fn Draft.new() -> Draft { Draft {} }

pub fn Draft.follow(edit self, pose: Pose) {
  if not pose.is_down {
    @nib = none
    return
  }

  if @nib is some(from) and (pose.at - from).length() < shortest_line { return }
  if part_on_page(@nib else pose.at, pose.at) is some(line) { @lines.push(line) }
  @nib = pose.at
}

// It's right to within a cell.
fn part_on_page(from: Vec2, to: Vec2) -> Stroke? {
  var places = strokes.stations([from, to], 1.0).map(station => station.at)
  places.push(to)
  [try places.first_where(hand.is_on_page), try places.last_where(hand.is_on_page)]
}

pub fn blank_sheet() -> Story {
  Story {
    letterhead: "A FRESH SHEET",
    setting: "Write or draw whatever you like. The pen dents the sheet below.",
    ending: "Then pick up the pencil, and this sheet is torn away.",
    notes: [],
  }
}

// The story of the page underneath.
pub fn Draft.story(self) -> Story {
  Story {
    letterhead: "THE SHEET BELOW",
    setting: "Your note has gone. Hand the pencil to someone who didn't see it.",
    ending: "There it is. Next time, tear off the page before you write.",
    notes: [
      Note {
        kind: :drawing,
        sheets_above: 1,
        figures: [Figure { text: "your own hand", strokes: @lines }],
      },
    ],
  }
}
