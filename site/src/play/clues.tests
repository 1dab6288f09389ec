import shading { vec2 }
import ../writing/paper
import ../rules/grid { cell_count }

// A line along row 100 that's ten patches long, starting at column 100.
const line = Note {
  kind: :drawing,
  sheets_above: 1,
  figures: [Figure { text: "a line", strokes: [[vec2(100, 100), vec2(300, 100)]] }],
}

fn is_in_groove(cell: CellId) -> Bool { 98 <= cell / 800 <= 102 }

fn dented(depth: u8) -> Heights {
  List.filled_by(cell_count, cell => if is_in_groove(cell) { 220 - depth } else { 220 })
}

fn clue_on(heights: Heights) -> Clue { Evidence.of(line, paper.dents_of([line]), heights).clues[0] }

fn Clue.finding_on(take self, on: Desk) -> Finding {
  @examine(on)
  @finding
}

test "a dent that's lost in the grain of a new page isn't called crushed" {
  heights = dented(each(0, 5, 6))
  expect clue_on(heights).finding_on(Desk(heights)) == :hidden
}
