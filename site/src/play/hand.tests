import ../rules/grid { Spot, cell_count }

fn smooth_desk() -> Desk { Desk(List.filled(cell_count, 220)) }

fn drag(edit on: Desk, path: [Vec2], tool: Tool = :pencil) -> Region? {
  var hand = Hand()
  for at in path { hand.move(edit on, Pose { tool, at, is_down: true }) }
  hand.take_changes()
}

test "a stroke leaves the same mark in one move as in many" {
  var quick = smooth_desk(), slow = smooth_desk()
  _ = drag(edit quick, [vec2(100, 100), vec2(164, 100)])
  _ = drag(edit slow, List.filled_by(65, k => vec2(100 + F32(k), 100)))
  expect quick.on_paper() > 0 and quick.coats == slow.coats
}

test "a tool that's lifted, or off the page, leaves no mark" {
  var on = smooth_desk(), hand = Hand()
  hand.move(edit on, Pose { at: vec2(100, 100) })
  hand.move(edit on, Pose { at: vec2(200, 100) })
  expect drag(edit on, [vec2(-5, 100), vec2(-5, 500)]) is none and on.on_paper() == 0

  hand.move(edit on, Pose { at: vec2(300, 100), is_down: true })
  expect on.coats[Spot { x: 300, y: 100 }.cell()] > 0
    and on.coats[Spot { x: 250, y: 100 }.cell()] == 0
}

test "the region that's reported holds every cell that changed" {
  var on = Desk(paper.heights_of(paper.dents_of([]), 3))
  for y in 0..30 {
    _ = drag(edit on, [vec2(200, 200 + F32(y) * 7), vec2(600, 200 + F32(y) * 7)])
  }

  expect on.flat == desk.bluntest_flat

  before = on.coats
  region = drag(
    edit on,
    [vec2(380, 310), vec2(420, 290), vec2(380, 280)],
    tool: each(Tool.pencil, Tool.finger, Tool.putty),
  ) else panic("no dabs")
  expect on.coats != before
  for cell in 0..cell_count {
    spot = Spot.of_cell(cell)
    expect on.coats[cell] == before[cell]
      or (region.first.x <= spot.x <= region.last.x and region.first.y <= spot.y <= region.last.y)
  }
}

// The paper has a coat and some ridges, so that every tool changes it at every dab.
fn shaded_desk() -> Desk {
  var on = Desk(List.filled_by(cell_count, cell => u8(210 + cell % 3 * 10)))
  for _ in 0..3 {
    for y in 80..120 by 8 { _ = drag(edit on, [vec2(70, F32(y)), vec2(130, F32(y))]) }
  }

  on
}

fn dabs_at_rest(tool: Tool, pressures: List<Pressure>, is_down: Bool) -> Int {
  var on = shaded_desk(), hand = Hand(), changes = 0
  for pressure in pressures {
    before = copy on.coats
    hand.move(edit on, Pose { tool, at: vec2(100, 100), pressure, is_down })
    if on.coats != before { changes += 1 }
  }

  changes
}

test dabs_at_rest {
  :pencil, [30, 30, 20, 30], true       => 1
  :pencil, [30, 60, 100, 40, 100], true => 3
  :finger, [30, 31, 10, 31, 32], true   => 3
  :putty, [30, 31, 10, 31, 32], true    => 3
  :pen, [30, 100], true                 => 0
  :pencil, [30, 100], false             => 0
}

test "a stylus that trembles within a cell still dabs when it's pressed harder, and only then" {
  var on = smooth_desk(), hand = Hand()
  for (x, pressure) in [(100.0, 30), (100.1, 100), (100.0, 40), (100.1, 100)] {
    hand.move(edit on, Pose { at: vec2(F32(x), 100), pressure, is_down: true })
  }

  // One dab at 100 takes the paper a quarter of the way down to 100 microns.
  expect on.heights[Spot { x: 100, y: 100 }.cell()] == 190
}

// The pencil has moved too little to make a dab by that alone.
test "moving, or landing again, forgets how hard a tool was pressed" {
  var on = smooth_desk(), hand = Hand()
  pose = Pose { at: vec2(100, 100), is_down: true }
  hand.move(edit on, Pose { ..pose, pressure: 60 })
  next = each(Pose { ..pose, at: vec2(101, 100) }, Pose { ..pose, is_down: false })
  hand.move(edit on, next)
  hand.move(edit on, Pose { ..next, is_down: true })

  before = on.on_paper()
  hand.move(edit on, Pose { ..next, is_down: true, pressure: 31 })
  expect on.on_paper() > before
}

test "a stroke that gets harder as it goes makes no more dabs than a steady one" {
  var on = smooth_desk(), hand = Hand()
  for k in 0..=20 {
    hand.move(edit on, Pose { at: vec2(100 + F32(k), 100), pressure: 10 + k, is_down: true })
  }

  expect hand.dabs == 10
}
