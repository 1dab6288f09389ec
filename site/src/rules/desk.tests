import ./grid { columns, rows }

const middle = Spot { x: 400, y: 300 }
const rightward = Heading { across: 16, down: 0 }
const bank = Spot { x: 395, y: 300 }

// Smooth paper with one dent down the middle, which is 5 cells wide and 50 microns deep.
fn grooved_desk() -> Desk {
  Desk(List.filled_by(cell_count, cell => if 398 <= cell % 800 <= 402 { 170 } else { 220 }))
}

fn Desk.coat(self, spot: Spot) -> Int { @coats[spot.cell()] }

fn Desk.relief(self) -> Int { Int(@heights[bank.cell()]) - Int(@heights[middle.cell()]) }

fn Desk.scrub(edit self, pressure: Pressure, dabs: u8) {
  for _ in 0..dabs { @shade(middle, rightward, pressure) }
}

test "light shading darkens the paper and leaves the dent white" {
  var desk = grooved_desk()
  desk.scrub(30, 1)
  expect desk.coat(bank) == 6 and desk.coat(middle) == 0

  desk.scrub(30, 200)
  expect desk.coat(bank) == 255 and desk.coat(middle) == 0 and desk.relief() == 50
}

test "a stroke is streaked along its length" {
  var desk = Desk(List.filled(cell_count, 220))
  for x in 380..420 { desk.shade(Spot { x, y: 300 }, rightward, 10) }
  expect desk.coat(Spot { x: 398, y: 298 }) == desk.coat(Spot { x: 403, y: 298 })
  expect desk.coat(Spot { x: 400, y: 298 }) > 2 * desk.coat(Spot { x: 400, y: 302 })
}

test "firm shading fills the dent, but doesn't harm it" {
  var desk = grooved_desk()
  desk.scrub(safe_pressure, 100)
  expect desk.coat(middle) > 200 and desk.relief() == 50
}

test "heavy pressure flattens the dent" {
  var desk = grooved_desk()
  desk.scrub(90, 20)
  expect desk.relief() == 0
}

test "the least pressure that crushes only smooths the paper, and the most leaves it 100 high" {
  var smoothed = grooved_desk(), leveled = grooved_desk()
  smoothed.bear_down(middle, rightward, safe_pressure + 1)
  leveled.bear_down(middle, rightward, 100)
  expect smoothed.heights[bank.cell()] == 217 and smoothed.heights[middle.cell()] == 170
  expect leveled.heights[bank.cell()] == 100 and leveled.relief() == 0
}

test "the tip wears flat as it sheds, and turning it gives a sharp edge" {
  var desk = grooved_desk()
  desk.turn_pencil()
  expect desk.flat == 1

  // Going from 1 to 5 takes 5,000 * (1 + 4 + 9 + 16) units.
  for x in 0..800 {
    desk.shade(Spot { x, y: 100 }, rightward, 30)
    expect (desk.flat >= 5) == (desk.on_paper() >= 150_000)
  }

  expect desk.flat > 5
}

test "a pencil runs out, and marks no more" {
  var desk = grooved_desk()
  for _ in 0..6 {
    for y in 0..rows by 8 {
      for x in 0..columns by 8 { desk.shade(Spot { x, y }, rightward, 100) }
    }

    for y in 0..rows by 30 {
      for x in 0..columns by 30 { desk.lift(Spot { x, y }, 100) }
    }
  }

  expect desk.flat == bluntest_flat
  expect desk.on_pencil == 0 and desk.coats.sum(coat => Int(coat)) + desk.on_putty == supply

  left = desk.coat(middle)
  desk.scrub(100, 1)
  expect desk.coat(middle) == left < full_coat
}

fn Desk.rub_across(edit self, dabs: u8) {
  for dab in 0..dabs {
    @smudge(middle, Nudge { across: if dab % 2 == 0 { 3 } else { -3 }, down: 0 }, 40)
  }
}

test "a finger pushes graphite into the dent, and gets dirty" {
  var desk = grooved_desk()
  desk.scrub(30, 20)
  shaded = desk.coat(bank)
  desk.rub_across(20)
  expect desk.coat(middle) > 60 and desk.coat(bank) < shaded - 60 and desk.on_finger > 0
}

test "the lightest touch of a finger pushes graphite in from the side that it comes from" {
  var desk = grooved_desk()
  desk.scrub(30, 20)
  (near_side, far_side) = (Spot { x: 398, y: 300 }, Spot { x: 402, y: 300 })
  expect desk.coat(Spot { x: 397, y: 300 }) >= 80 and desk.coat(near_side) == 0

  desk.smudge(Spot { x: 398, y: 320 }, Nudge { across: 1, down: 0 }, 0)
  expect desk.coat(near_side) > 0 and desk.coat(far_side) == 0
}

test "a dirty finger marks a clean dent somewhere else" {
  var desk = grooved_desk()
  desk.on_pencil -= 250_000
  desk.on_finger = 250_000
  desk.rub_across(10)
  expect desk.coat(middle) > 10 and desk.coat(bank) == 0 and desk.on_finger < 250_000
}

test "light putty cleans the paper and leaves the dent dark, and firm putty cleans both" {
  var desk = grooved_desk()
  desk.scrub(safe_pressure, 100)
  for _ in 0..50 { desk.lift(middle, 30) }
  expect desk.coat(bank) == 0 and desk.coat(middle) > 200

  for _ in 0..50 { desk.lift(middle, 60) }
  expect desk.on_paper() == 0 and desk.on_putty == supply - desk.on_pencil
}

test "a flattened dent doesn't show when it's erased and shaded again" {
  var desk = grooved_desk()
  for y in 260..340 by 4 {
    for x in 360..440 by 4 { desk.shade(Spot { x, y }, rightward, 90) }
  }

  for _ in 0..50 { desk.lift(middle, 100) }
  expect desk.coat(middle) == 0 and desk.coat(bank) == 0

  desk.scrub(30, 5)
  expect desk.relief() == 0 and desk.coat(middle) == desk.coat(bank) > 0
}

test "taking back a rub and some putty leaves the desk just as it was" {
  var desk = grooved_desk()
  desk.scrub(30, 20)
  desk.rub_across(1)
  desk.lift(middle, 10)
  earlier = copy desk
  desk.rub_across(20)
  desk.lift(middle, 40)
  expect desk.on_finger != earlier.on_finger and desk.on_putty > earlier.on_putty

  desk.take_back(earlier)
  expect desk == earlier
}

test "taking back heavy shading puts it on the putty, and mends neither the tip nor the dent" {
  var desk = grooved_desk()
  desk.turn_pencil()
  earlier = copy desk
  desk.scrub(90, 30)
  (shed, flat) = (desk.on_paper(), desk.flat)

  desk.take_back(earlier)
  expect desk.coats == earlier.coats and desk.on_putty == shed > 0
  expect desk.on_pencil == supply - shed and desk.flat == flat > 1 and desk.relief() == 0
}

type Use = shade(Heading) | smudge(Nudge) | lift | turn

// Dabs fall in one corner of the page, so that they overlap each other and its edges.
type Near = Int where 0 <= it < 40
data Dab { use: Use, x: Near, y: Near, pressure: Pressure }

const corner_size = 80 * columns

test "no run of dabs loses graphite or raises the paper" (dabs: List<Dab>) {
  set_time_limit(120s)
  var desk = Desk(List.filled_by(cell_count, cell => u8.wrap(cell * 37 + cell / columns * 11)))
  for dab in dabs {
    (before, center) =
      (desk.heights[..corner_size].map(height => height), Spot { x: dab.x, y: dab.y })
    match dab.use {
      :shade(heading) => desk.shade(center, heading, dab.pressure)
      :smudge(nudge) => desk.smudge(center, nudge, dab.pressure)
      :lift => desk.lift(center, dab.pressure)
      :turn => desk.turn_pencil()
    }

    for cell, height in before { expect desk.heights[cell] <= height }
  }

  expect desk.on_pencil + desk.coats.sum(coat => Int(coat)) + desk.on_finger + desk.on_putty
    == supply
}
