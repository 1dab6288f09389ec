const printed = Style { start: vec2(100, 200), scale: 2, slant: 0, tremor: 0 }

fn is_near(a: Vec2, b: Vec2) -> Bool { (a - b).length() < 0.01 }

test "a letter stands on the baseline, the right way up" {
  stroke = printed.write("L")[0].strokes[0]
  expect is_near(stroke[0], vec2(100, 172)) and is_near(stroke[stroke.size - 1], vec2(113.2, 200))
}

test "words run left to right, and a slash starts a new line" {
  figures = printed.write("LL L / L")
  expect figures.map(figure => figure.text) == ["LL", "L", "L"]

  corners = figures.map(figure => Bounds.around(figure.strokes).low)
  expect is_near(corners[1], vec2(148.4, 172)) and is_near(corners[2], vec2(100, 212))
}

test "every letter in the alphabet has a path that fits its line" {
  var letters = 0
  for code in u8(33)..127 {
    path = alphabet.path_of(Char(code)) else continue
    bounds = Bounds.around(strokes.parse(path))
    expect bounds.low.x > -1.5 and bounds.high.x < 13 and bounds.low.y > -7 and bounds.high.y < 15
    letters += 1
  }

  expect letters == 26 + 26 + 10 + 7
}

test "a word that would reach the right edge starts a new line, under the first" {
  corners =
    printed.write("LL L LL L", wrap_at: 160).map(figure => Bounds.around(figure.strokes).low)
  expect is_near(corners[1], vec2(100, 212)) and is_near(corners[2], vec2(100, 252))

  // The second word ends at 161.6.
  expect printed.write("LL L", wrap_at: 162) == printed.write("LL L")
  expect printed.write("LLLLLL", wrap_at: 160) == printed.write("LLLLLL")
}
