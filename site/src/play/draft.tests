import shading { vec2 }
import ../writing/strokes { Stroke }

fn ink_of(path: [Vec2]) -> List<Stroke> {
  var writing = Draft()
  for at in path { writing.follow(Pose { tool: :pen, at, is_down: true }) }
  ink.strokes_of(writing.sheet().marks)
}

fn is_inked(lines: [Stroke], at: Vec2) -> Bool {
  lines.any(line => strokes.stations(line, 1.0).any(station => (station.at - at).length() < 3))
}

test "a quick line that runs off the page is inked as far as the edge" {
  lines = ink_of([vec2(740, 100), vec2(820, 100)])
  expect is_inked(lines, vec2(770, 100)) and is_inked(lines, vec2(798, 100))
}

// These go well beyond each edge of the page.
type Across = Int where -200 <= it <= 1000
type Down = Int where -200 <= it <= 800

test "ink lies along all of the pen's path that's on the page, and nowhere else" (
  corners: [(Across, Down); 4],
) {
  path = corners.map(((x, y)) => vec2(F32(x), F32(y)))
  lines = ink_of(path)
  for station in strokes.stations(path, 15.0) {
    is_well_inside = 1 < station.at.x < 799 and 1 < station.at.y < 599
    expect not is_well_inside or is_inked(lines, station.at)
  }

  for line in lines {
    for at in line { expect hand.is_on_page(at) and is_inked([path], at) }
  }
}

fn Draft.draw(edit self, path: [Vec2]) {
  for at in path { @follow(Pose { tool: :pen, at, is_down: true }) }
  @follow(Pose { tool: :pen, at: vec2(0, 0) })
}

test "a sheet can be added, gone back to, changed and cleared, and there's no sixth" {
  var writing = Draft()
  for number in 1..=6 {
    writing.revise(:retype(:note, "Note {number}"))
    writing.draw([vec2(10, 10), vec2(10, F32(number) * 100)])
    writing.revise(:add_sheet)
  }

  changes: List<Revision> = [:show(1), :clear_sheet, :show(0), :show(5), :retype(:note, "First")]
  for change in changes { writing.revise(change) }
  sheets = writing.manuscript.sheets
  expect sheets.map(sheet => sheet.note) == ["First", "", "Note 3", "Note 4", "Note 6"]
  expect sheets.map(sheet => sheet.marks.size) == [2, 0, 2, 2, 4]
}

test "a finished mystery has no empty sheet, no stray caption and no curly apostrophe in its notes" {
  var writing = Draft()
  changes: List<Revision> = [
    :retype(:note, " It’s 1 now"),
    :retype(:caption, "nothing"),
    :add_sheet,
    :retype(:note, "\u{a0}"),
    :retype(:title, "JO’S"),
  ]

  for change in changes { writing.revise(change) }
  only_sheet = Sheet { note: "It's 1 now", start: Spot { x: 60, y: 120 } }
  expect writing.finished() == Manuscript { title: "JO'S", sheets: [only_sheet] }
}

test "a refusal on any sheet is found, and the typing is kept" {
  var writing = Draft()
  changes: List<Revision> = [:add_sheet, :retype(:note, "café"), :add_sheet]
  for change in changes { writing.revise(change) }
  expect writing.first_refused() == (Field.note, 1) and writing.manuscript.sheets[1].note == "café"
}

type Step = revise(Revision) | note(Int) | dot(Spot)

test "any draft with dents can be finished, unless something is refused" (steps: List<Step>) {
  var writing = Draft()
  for step in steps {
    match step {
      :revise(change) => writing.revise(change)
      :note(number) => writing.revise(:retype(:note, " No. {number} ’"))
      :dot(spot) => writing.draw([vec2(F32(spot.x), F32(spot.y))])
    }

    if writing.has_dents() and writing.first_refused() is none {
      expect not mystery.story_of(writing.finished()).notes.is_empty()
    }
  }
}
