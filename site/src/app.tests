import test_tabs { css, open_tab, wait }
import ./helpers { brightness, color, draw_frame, open_desk, point, scrub }

with test_tabs

test "a blank page lies on a wooden desk, under its binding" {
  tab = open_desk()
  draw_frame(tab)
  (paper, wood, cloth) = (color(tab, 700, 480), color(tab, 400, 640), color(tab, 400, -30))
  expect paper.r > 170 and paper.b > 140
  expect 30 < wood.r < 140 and wood.r > wood.g and wood.g > wood.b
  expect cloth.r > 90 and cloth.g < 60

  // The letterhead is printed in red.
  expect List
    .filled_by(16, k => color(tab, 322 + F64(k), 40))
    .any(ink => ink.r > 120 and ink.g < 150)
}

test "shading darkens the paper where it's done, and leaves a dent white" {
  tab = open_desk()
  scrub(tab, 60, 480, 240, 500, 8)
  scrub(tab, 560, 140, 740, 160, 8)
  draw_frame(tab)
  expect brightness(tab, 80, 490) < 130 and brightness(tab, 80, 430) > 180

  // The rail of the lighthouse crosses this column.
  column = List.filled_by(12, k => color(tab, 645, 144 + F64(k)).g)
  expect column.any(green => green > 180) and column.any(green => green < 120)
}

test "without a GPU, the page says so" {
  tab = open_tab("/")
  wait(100ms)
  expect tab.is_visible("This page needs WebGPU.")
}
