import shading { Vec2, vec2 }
import ../writing/paper
import ../rules/grid { Heading, Spot, cell_count }
import ../rules/press { Pressure }

// A line along row 100 that's ten patches long, starting at column 100.
const line = Note {
  kind: :drawing,
  sheets_above: 1,
  figures: [Figure { text: "a line", strokes: [[vec2(100, 100), vec2(300, 100)]] }],
}

fn is_in_groove(cell: CellId) -> Bool { 98 <= cell / 800 <= 102 }

fn dented(depth: u8) -> Heights {
  List.filled_by(cell_count, cell => if is_in_groove(cell) { 220 - depth } else { 220 })
}

fn clue_on(heights: Heights) -> Clue { Evidence.of(line, paper.dents_of([line]), heights).clues[0] }

fn Clue.finding_on(take self, as_new: Heights, on: Desk) -> Finding {
  @examine(as_new, on)
  @finding
}

test "a dent that's lost in the grain of a new page isn't called crushed" {
  heights = dented(each(0, 5, 6))
  expect clue_on(heights).finding_on(heights, Desk(heights)) == :hidden
}

// Goes over the line's first patches and their banks.
fn shade_along(edit on: Desk, patches: Int, pressure: Pressure) {
  for _ in 0..8 {
    for x in 96..96 + patches * 20 by 2 {
      on.shade(Spot.nearest(x, 100), Heading { across: 16, down: 0 }, pressure)
    }
  }
}

fn finding_after(depth: u8, patches: Int, pressure: Pressure) -> Finding {
  var on = Desk(dented(depth))
  shade_along(edit on, patches, pressure)
  clue_on(dented(depth)).finding_on(dented(depth), on)
}

test finding_after {
  60, 6, 30  => :hidden
  60, 8, 30  => :read
  10, 10, 60 => :hidden
  60, 1, 100 => :damaged
  60, 3, 100 => :lost
}

test "a word that has been read isn't lost, and one that's lost isn't read on any page" {
  var shaded = Desk(dented(60)), crushed = Desk(dented(60))
  shade_along(edit shaded, 10, 30)
  shade_along(edit crushed, 10, 100)

  var early = clue_on(dented(60)), late = clue_on(dented(60))
  early.examine(dented(60), shaded)
  late.examine(dented(60), crushed)
  expect early.finding_on(dented(60), crushed) == :read
  expect late.finding_on(dented(60), shaded) == :lost
}

test "a damaged word can still be read, or crushed" {
  var on = Desk(dented(60)), clue = clue_on(dented(60))
  shade_along(edit on, 1, 100)
  clue.examine(dented(60), on)
  expect clue.finding == :damaged

  (pressure, finding) = each((30, Finding.read), (100, Finding.lost))
  shade_along(edit on, 10, pressure)
  expect clue.finding_on(dented(60), on) == finding
}

// These fall in a small square, so that a cell is often near a line's side or end.
type Near = Int where 100 <= it <= 130

fn distance_to(from: Vec2, to: Vec2, at: Vec2) -> F32 {
  heading = (to - from).normalize_or_zero()
  along = min(max((at - from).dot(heading), 0.0), (to - from).length())
  (from + heading * along - at).length()
}

test "a word is damaged by a micron off any cell near its line, and not by one further off" (
  ends: [(Near, Near); 2],
  places: [(Near, Near); 20],
  is_lost_in_grain: Bool,
) {
  set_time_limit(120s)
  points = ends.map(((x, y)) => vec2(F32(x), F32(y)))
  note = Note { ..line, figures: [Figure { text: "a line", strokes: [[points[0], points[1]]] }] }
  dents = paper.dents_of([note])
  as_new: Heights = dents.map(dent => if dent > 30.0 and not is_lost_in_grain { 160 } else { 220 })
  clue = Evidence.of(note, dents, as_new).clues[0]
  for (x, y) in places {
    var heights = as_new
    heights[y * 800 + x] -= 1
    finding = clue.finding_on(as_new, Desk(heights))
    distance = distance_to(points[0], points[1], vec2(F32(x), F32(y)))
    if distance <= 6.0 { expect finding == :damaged }
    if distance > 8.0 { expect finding == :hidden }
  }
}
