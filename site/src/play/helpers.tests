// Steps for the tests that play a Game. Their places are in the page's cells.
import shading { Vec2, vec2 }
import ../rules/grid { Spot }
import ../rules/press { Pressure }
import ./game { Game }
import ./hand { Pose, Tool }

// It leaves the tool on the paper.
pub fn drag(edit playing: Game, tool: Tool, pressure: Pressure, path: [Vec2]) {
  for at in path {
    playing.move_hand(Pose { tool, pressure, at, is_down: true })
  }
}

pub fn stroke(edit playing: Game, tool: Tool, pressure: Pressure, path: [Vec2]) {
  drag(edit playing, tool, pressure, path)
  playing.lift_hand()
}

pub fn draw(edit playing: Game, path: [Vec2]) { stroke(edit playing, :pen, 30, path) }

// A path from side to side, which starts at `from`, turns at the column `to`, and is `step` lower
// at each corner.
pub fn zigzag(from: Vec2, to: F32, step: F32, corners: Size) -> List<Vec2> {
  List.filled_by(corners, k => vec2(if k % 2 == 0 { from.x } else { to }, from.y + F32(k) * step))
}

pub fn type_note(edit playing: Game, note: Str, x: Int, y: Int) {
  playing.revise(:retype(:note, note))
  playing.revise(:place_note(Spot.nearest(x, y)))
}

// The third of its four sheets is empty, and the pen is still in hand.
pub fn write_birthday(edit playing: Game) {
  playing.hold(:pen, 30)
  type_note(edit playing, "Look in the blue teapot", 60, 500)
  playing.revise(:add_sheet)
  draw(edit playing, [vec2(500, 200), vec2(700, 200), vec2(600, 350), vec2(500, 200)])
  playing.revise(:retype(:caption, "a slice of cake"))
  for _ in 0..2 { playing.revise(:add_sheet) }
  type_note(edit playing, "Not the shed", 60, 140)
  playing.revise(:retype(:title, "FOR YOU"))
  playing.revise(:retype(:ending, "Happy birthday!"))
}
