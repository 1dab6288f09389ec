import ../rules/grid { Spot, cell_count }

fn smooth_desk() -> Desk { Desk(List.filled(cell_count, 220)) }

fn drag(edit on: Desk, path: [Vec2], tool: Tool = :pencil) -> Region? {
  var hand = Hand()
  for at in path { hand.move(edit on, Pose { tool, at, is_down: true }) }
  hand.take_changes()
}

test "a stroke leaves the same mark in one move as in many" {
  var quick = smooth_desk(), slow = smooth_desk()
  _ = drag(edit quick, [vec2(100, 100), vec2(164, 100)])
  _ = drag(edit slow, List.filled_by(65, k => vec2(100 + F32(k), 100)))
  expect quick.on_paper() > 0 and quick.coats == slow.coats
}

test "a tool that's lifted, or off the page, leaves no mark" {
  var on = smooth_desk(), hand = Hand()
  hand.move(edit on, Pose { at: vec2(100, 100) })
  hand.move(edit on, Pose { at: vec2(200, 100) })
  expect drag(edit on, [vec2(-5, 100), vec2(-5, 500)]) is none and on.on_paper() == 0

  hand.move(edit on, Pose { at: vec2(300, 100), is_down: true })
  expect on.coats[Spot { x: 300, y: 100 }.cell()] > 0
    and on.coats[Spot { x: 250, y: 100 }.cell()] == 0
}

test "the region that's reported holds every cell that changed" {
  var on = Desk(paper.heights_of(paper.dents_of([]), 3))
  for y in 0..30 {
    _ = drag(edit on, [vec2(200, 200 + F32(y) * 7), vec2(600, 200 + F32(y) * 7)])
  }

  expect on.flat == desk.bluntest_flat

  before = on.coats
  region = drag(
    edit on,
    [vec2(380, 310), vec2(420, 290), vec2(380, 280)],
    tool: each(Tool.pencil, Tool.finger, Tool.putty),
  ) else panic("no dabs")
  expect on.coats != before
  for cell in 0..cell_count {
    spot = Spot.of_cell(cell)
    expect on.coats[cell] == before[cell]
      or (region.first.x <= spot.x <= region.last.x and region.first.y <= spot.y <= region.last.y)
  }
}
