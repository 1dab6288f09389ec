import ./grid { columns, rows }

const middle = Spot { x: 400, y: 300 }
const bank = Spot { x: 395, y: 300 }

// Smooth paper with one dent down the middle, which is 5 cells wide and 50 microns deep.
fn grooved_desk() -> Desk {
  Desk(List.filled_by(cell_count, cell => if 398 <= cell % 800 <= 402 { 170 } else { 220 }))
}

fn Desk.coat(self, spot: Spot) -> Int { @coats[spot.cell()] }

fn Desk.relief(self) -> Int { Int(@heights[bank.cell()]) - Int(@heights[middle.cell()]) }

fn Desk.scrub(edit self, pressure: Pressure, dabs: u8) {
  for _ in 0..dabs { @shade(middle, pressure) }
}

test "light shading darkens the paper and leaves the dent white" {
  var desk = grooved_desk()
  desk.scrub(30, 1)
  expect desk.coat(bank) == 15 and desk.coat(middle) == 0

  desk.scrub(30, 100)
  expect desk.coat(bank) == 255 and desk.coat(middle) == 0 and desk.relief() == 50
}

test "firm shading fills the dent, but doesn't harm it" {
  var desk = grooved_desk()
  desk.scrub(safe_pressure, 50)
  expect desk.coat(middle) > 200 and desk.relief() == 50
}

test "heavy pressure flattens the dent" {
  var desk = grooved_desk()
  desk.scrub(90, 20)
  expect desk.relief() == 0
}

test "the tip wears flat as it sheds, and turning it gives a sharp edge" {
  var desk = grooved_desk()
  desk.turn_pencil()
  expect desk.flat == 1

  // Going from 1 to 5 takes 5,000 * (1 + 4 + 9 + 16) units.
  for x in 0..800 {
    desk.shade(Spot { x, y: 100 }, 30)
    expect (desk.flat >= 5) == (desk.on_paper() >= 150_000)
  }

  expect desk.flat > 5
}

test "a pencil that has blackened the page runs out, and marks no more" {
  var desk = grooved_desk()
  for _ in 0..3 {
    for y in 0..rows by 8 {
      for x in 0..columns by 8 { desk.shade(Spot { x, y }, 100) }
    }
  }

  expect desk.flat == bluntest_flat
  expect desk.on_pencil == 0 and desk.coats.sum(coat => Int(coat)) == supply
}
