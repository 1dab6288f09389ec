// Steps for the tests of mysteries. Each leaves the pen in hand.
import shading { Vec2, vec2 }
import ../rules/grid { Spot }
import ./game { Game }
import ./hand { Pose }

pub fn draw(edit playing: Game, path: [Vec2]) {
  for at in path { playing.move_hand(Pose { tool: :pen, at, is_down: true }) }
  playing.lift_hand()
}

pub fn type_note(edit playing: Game, note: Str, x: Int, y: Int) {
  playing.revise(:retype(:note, note))
  playing.revise(:place_note(Spot.nearest(x, y)))
}

// The third of its four sheets is empty.
pub fn write_birthday(edit playing: Game) {
  playing.hold(:pen, 30)
  type_note(edit playing, "Look in the blue teapot", 60, 500)
  playing.revise(:add_sheet)
  draw(edit playing, [vec2(500, 200), vec2(700, 200), vec2(600, 350), vec2(500, 200)])
  playing.revise(:retype(:caption, "a slice of cake"))
  for _ in 0..2 { playing.revise(:add_sheet) }
  type_note(edit playing, "Not the shed", 60, 140)
  playing.revise(:retype(:title, "FOR YOU"))
  playing.revise(:retype(:ending, "Happy birthday!"))
}
