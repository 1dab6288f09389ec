import shading { vec2 }

fn ink_of(path: [Vec2]) -> List<Stroke> {
  var writing = Draft()
  for at in path { writing.follow(Pose { tool: :pen, at, is_down: true }) }
  writing.lines
}

fn is_inked(lines: [Stroke], at: Vec2) -> Bool {
  lines.any(line => strokes.stations(line, 1.0).any(station => (station.at - at).length() < 3))
}

test "a quick line that runs off the page is inked as far as the edge" {
  lines = ink_of([vec2(740, 100), vec2(820, 100)])
  expect is_inked(lines, vec2(770, 100)) and is_inked(lines, vec2(798, 100))
}

// These go well beyond each edge of the page.
type Across = Int where -200 <= it <= 1000
type Down = Int where -200 <= it <= 800

test "ink lies along all of the pen's path that's on the page, and nowhere else" (
  corners: [(Across, Down); 4],
) {
  path = corners.map(((x, y)) => vec2(F32(x), F32(y)))
  lines = ink_of(path)
  for station in strokes.stations(path, 15.0) {
    is_well_inside = 1 < station.at.x < 799 and 1 < station.at.y < 599
    expect not is_well_inside or is_inked(lines, station.at)
  }

  for line in lines {
    for at in line { expect hand.is_on_page(at) and is_inked([path], at) }
  }
}
