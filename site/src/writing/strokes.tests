fn passes(stroke: [Vec2], x: F32, y: F32) -> Bool {
  stroke.any(point => (point - vec2(x, y)).length() < 0.001)
}

test "a path passes through its points, and a semicolon lifts the pen" {
  [arch, dot] = parse("0,0 2,5 4,0; 7,7") else panic("expected two strokes")
  expect passes(arch, 0, 0) and passes(arch, 2, 5) and passes(arch, 4, 0)
  expect dot == [vec2(7, 7)]
}

test "a bar makes a square corner, and without one the pen swings wide" {
  expect Bounds.around(parse("0,0 6,0 | 6,6")) == Bounds { low: vec2(0, 0), high: vec2(6, 6) }
  expect Bounds.around(parse("0,0 6,0 6,6")).high.x > 6.2
}

test "stations are evenly spaced, even around a corner" {
  found = stations([vec2(0, 0), vec2(3, 0), vec2(3, 4)], 2)
  expect found.map(station => station.at) == [vec2(0, 0), vec2(2, 0), vec2(3, 1), vec2(3, 3)]
  expect found[2].heading == vec2(0, 1)
  expect stations([vec2(5, 5)], 2).size == 1 and stations([], 2).is_empty()
}
