import shading { vec2 }

fn ink_of(path: [Vec2]) -> List<Stroke> {
  var writing = Draft()
  for at in path { writing.follow(Pose { tool: :pen, at, is_down: true }) }
  writing.lines
}

fn is_inked(lines: [Stroke], at: Vec2) -> Bool {
  lines.any(line => strokes.stations(line, 1.0).any(station => (station.at - at).length() < 3))
}

test "a quick line that runs off the page is inked as far as the edge" {
  lines = ink_of([vec2(740, 100), vec2(820, 100)])
  expect is_inked(lines, vec2(770, 100)) and is_inked(lines, vec2(798, 100))
}
