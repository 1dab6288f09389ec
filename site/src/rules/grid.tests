test "a disc has the cells around its center" {
  expect Spot { x: 10, y: 2 }.cells_within(1) == [810, 1609, 1610, 1611, 2410]
  expect Spot { x: 400, y: 300 }.cells_within(10).size == 317
}

test "a disc at an edge doesn't wrap around to the other side" {
  expect Spot { x: 0, y: 0 }.cells_within(1) == [0, 1, 800]
  expect Spot { x: 799, y: 599 }.cells_within(1) == [479_199, 479_998, 479_999]
}

expect Spot.nearest(-5, 900) == Spot { x: 0, y: 599 }
