// What a pen has drawn. Its places are whole cells, so that a link can hold them exactly.
import ../rules/grid { Spot }
import ./paper { point_of }
import ./strokes { Stroke }

// A place that the pen has touched. It `is_joined` by a straight line to the one before, unless the
// pen was lifted between them.
pub data Mark { at: Spot, is_joined: Bool }

pub fn strokes_of(marks: [Mark]) -> List<Stroke> {
  var drawn = List<Stroke>()
  for mark in marks {
    if not mark.is_joined or drawn.is_empty() { drawn.push([]) }
    drawn[drawn.size - 1].push(point_of(mark.at.cell()))
  }

  drawn
}

// A line that starts where the last one ended goes on from it.
pub fn add_line(edit marks: List<Mark>, from: Spot, to: Spot) {
  claim (old marks).is_prefix_of(marks) and not marks.is_empty()

  if marks.last()?.at != from { marks.push(Mark { at: from, is_joined: false }) }
  if to != from { marks.push(Mark { at: to, is_joined: true }) }
}

// How long its lines are, where a step to any of a cell's eight neighbors counts as one.
pub fn cells_crossed(marks: [Mark]) -> Int {
  var total = 0
  for k in 1..marks.size {
    (from, to) = (marks[k - 1].at, marks[k].at)
    if marks[k].is_joined { total += max((to.x - from.x).abs(), (to.y - from.y).abs()) }
  }

  total
}
