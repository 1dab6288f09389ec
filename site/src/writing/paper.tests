import ./handwriting { Figure }
import ./notes { SheetsAbove }

fn line_note(sheets_above: SheetsAbove, y: F32) -> Note {
  Note {
    kind: :drawing,
    sheets_above,
    figures: [Figure { text: "a line", strokes: [[vec2(100, y), vec2(700, y)]] }],
  }
}

fn dented_by(written: [Note], seed: u16) -> Heights { heights_of(dents_of(written), seed) }

// How much lower the row is than on the same page with no notes, on average.
fn mean_dent(page: Heights, blank: Heights, y: Int) -> Int {
  cells = List.filled_by(600, x => y * columns + 100 + x)
  cells.sum(cell => Int(blank[cell]) - Int(page[cell])) / 600
}

test "a note dents the page under its lines, and less from further above" {
  blank = dented_by([], 1)
  page = dented_by([line_note(1, 100), line_note(5, 200)], 1)
  expect 60 <= mean_dent(page, blank, 100) <= 68
  expect 13 <= mean_dent(page, blank, 200) <= 17
  expect mean_dent(page, blank, 104) == 0 and mean_dent(page, blank, 196) == 0
}

test "blank paper is rough, but by less than a dent, and each page has its own grain" {
  blank = dented_by([], 1)
  expect blank.all(height => 200 <= height <= 235)
  expect blank.count(height => height > 224) > cell_count / 20
  expect blank != dented_by([], 2)
}
