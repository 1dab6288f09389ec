// These steps fall on both sides of each kind's reach.
type Step = Int where -50 <= it <= 50

test "ink is unpacked as it was packed" (
  start: Spot,
  steps: List<(Step, Step, Bool)>,
  far: List<Mark>,
) {
  var marks = copy far, at = start
  for (across, down, is_joined) in steps {
    at = Spot.nearest(at.x + across, at.y + down)
    marks.push(Mark { at, is_joined })
  }

  expect unpack(pack(marks)) == marks
}

fn bytes_for(across: Int, down: Int, is_joined: Bool) -> Int {
  first = Mark { at: Spot { x: 400, y: 300 }, is_joined: false }
  pack([first, Mark { at: Spot.nearest(400 + across, 300 + down), is_joined }]).size - 3
}

test bytes_for {
  5, 5, true     => 1
  -6, 0, true    => 2
  1, 0, false    => 2
  44, 44, true   => 2
  0, -45, true   => 3
  399, 299, true => 3
}

test "bytes that end too soon, or lead off the page, aren't ink" {
  var past_the_last_cell = List<u8>()
  leb128.put(edit past_the_last_cell, 16_384 + 480_000 * 2)
  bad: List<List<u8>> = [
    [0x80],
    [0],
    [121],
    [0xff, 0x7f],
    past_the_last_cell,
    List.filled(10, 0xff),
  ]
  for packed in bad { expect unpack(packed) is none }
}
