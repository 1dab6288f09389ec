const middle = Spot { x: 400, y: 300 }

// Smooth paper with one dent down the middle, which is 15 cells wide.
fn grooved(depth: u8) -> Heights {
  List.filled_by(cell_count, cell => if 393 <= cell % 800 <= 407 { 220 - depth } else { 220 })
}

fn reaches_dent(depth: u8, flat: Flat, pressure: Pressure) -> Bool {
  contacts = Press { center: middle, flat, pressure }.contacts(grooved(depth))
  contacts.any(contact => contact.cell == middle.cell())
}

test "a broad tip bridges a dent until the pressure sinks it that far" {
  expect not reaches_dent(30, 12, 30)
  expect reaches_dent(29, 12, 30)
  expect reaches_dent(30, 12, 31)
}

test "a sharp tip drops into a dent under no pressure at all" { expect reaches_dent(100, 1, 0) }

test "more pressure brings more of the bevel down on the paper" {
  smooth = grooved(0)
  light = Press { center: middle, flat: 5, pressure: 0 }.contacts(smooth)
  heavy = Press { center: middle, flat: 5, pressure: 100 }.contacts(smooth)
  expect light.size == 121 and heavy.size == 377
}
