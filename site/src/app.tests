// What the picture of the desk shows, and how the page copes with its GPU.
import test_tabs { css, open_tab, wait }
import ./helpers {
  brightness, color, draw_frame, heading, is_blue, is_skin, is_yellow, ledger, open_desk, point,
  scrub, settle, wait_for_gpu, wait_for_torn_page,
}

with test_tabs

test "a blank page lies on a wooden desk, under its binding" {
  set_time_limit(5m)
  tab = open_desk()
  draw_frame(tab)
  (paper, wood, cloth) = (color(tab, 700, 480), color(tab, -60, 590), color(tab, 400, -30))
  expect paper.r > 170 and paper.b > 140
  expect 30 < wood.r < 140 and wood.r > wood.g and wood.g > wood.b
  expect cloth.r > 90 and cloth.g < 60

  // The letterhead is printed in red.
  expect List
    .filled_by(16, k => color(tab, 322 + F64(k), 40))
    .any(ink => ink.r > 120 and ink.g < 150)
}

test "shading darkens the paper where it's done, and leaves a dent white" {
  set_time_limit(5m)
  tab = open_desk()
  scrub(tab, 60, 480, 240, 500, 8)
  scrub(tab, 560, 140, 740, 160, 8)
  draw_frame(tab)
  expect brightness(tab, 80, 490) < 130 and brightness(tab, 80, 430) > 180

  // The rail of the lighthouse crosses this column.
  column = List.filled_by(12, k => color(tab, 645, 144 + F64(k)).g)
  expect column.any(green => green > 180) and column.any(green => green < 120)
}

test "the tool that's chosen follows the pointer, and the others lie beside the pad" {
  set_time_limit(5m)
  tab = open_desk()
  point(tab, 400, 200)
  settle(tab)
  expect is_yellow(color(tab, 505, 308)) and not is_yellow(color(tab, -45, 320))
  expect is_blue(color(tab, -92, 320)) and not is_blue(color(tab, -112, 320))
  expect color(tab, 404, 204).g < 110 and is_blue(color(tab, -72, 76))

  tab.click("Putty")
  settle(tab)
  expect is_yellow(color(tab, -45, 320)) and not is_yellow(color(tab, 505, 308))
  expect is_blue(color(tab, 400, 200)) and not is_blue(color(tab, -72, 76))
  expect not is_skin(color(tab, 430, 262))

  point(tab, -45, 320)
  draw_frame(tab)
  expect is_blue(color(tab, -45, 320))

  point(tab, 400, 200)
  tab.click("Finger")
  settle(tab)
  expect is_skin(color(tab, 430, 262)) and is_blue(color(tab, -72, 76))
}

test "the finger and the putty show the graphite that they've taken" {
  set_time_limit(5m)
  tab = open_desk()
  tab.type("Pressure", "60")
  scrub(tab, 100, 380, 700, 440, 6)
  tab.click("Finger")
  tab.type("Pressure", "60")
  point(tab, 400, 100)
  settle(tab)
  (clean_finger, clean_putty) = (brightness(tab, 389, 104), brightness(tab, -72, 76))

  scrub(tab, 100, 400, 700, 420, 2)
  tab.click("Putty")
  tab.type("Pressure", "60")
  scrub(tab, 100, 380, 700, 440, 3)
  tab.click("Finger")
  point(tab, 400, 100)
  settle(tab)
  expect brightness(tab, 389, 104) < clean_finger - 20
  expect brightness(tab, -72, 76) < clean_putty - 10
}

test "erasing crushed paper leaves a scar" {
  set_time_limit(5m)
  tab = open_desk()
  draw_frame(tab)
  unharmed = brightness(tab, 300, 430)

  tab.type("Pressure", "100")
  scrub(tab, 250, 420, 350, 440, 4)
  tab.click("Putty")
  tab.type("Pressure", "100")
  scrub(tab, 230, 415, 370, 445, 8)
  draw_frame(tab)
  expect unharmed - 40 < brightness(tab, 300, 430) < unharmed - 10
}

test "the pen writes in ink, and its line comes up white on the sheet below" {
  set_time_limit(5m)
  tab = open_desk()
  tab.click("Pen")
  wait_for_torn_page()
  expect heading(tab) == "A FRESH SHEET"

  // The ink is drawn on the sheet just once, so the GPU has to be drawing then.
  point(tab, 300, 200)
  tab.set_gpu_drawing(true)
  tab.pointer_down()
  point(tab, 300, 400)
  tab.pointer_up()
  draw_frame(tab)
  expect is_blue(color(tab, 300, 300)) and not is_blue(color(tab, 310, 300))
  expect is_blue(color(tab, 391, 486))

  tab.set_gpu_drawing(false)
  tab.click("Pencil")
  wait_for_torn_page()
  scrub(tab, 240, 290, 360, 310, 8)
  draw_frame(tab)
  expect heading(tab) == "THE SHEET BELOW"
  expect brightness(tab, 300, 300) > 200 and brightness(tab, 290, 300) < 140
}

test "the ghost is shading when the page opens, and stops when the player presses" {
  set_time_limit(5m)
  tab = open_desk(with_ghost: true)
  draw_frame(tab)
  expect tab.is_visible("Drag on the page to take over. Shade lightly.")
  expect brightness(tab, 100, 160) < 175 and brightness(tab, 650, 300) > 190
  expect tab.texts(css(".read"))[0] == "Meet"

  // One dab, and no line from where the ghost was.
  tab.set_gpu_drawing(false)
  point(tab, 700, 550)
  before = ledger(tab)[1]
  tab.pointer_down()
  tab.pointer_up()
  wait(500ms)
  taken_over = ledger(tab)[1]
  expect taken_over - before < 150_000
  wait(2s)
  expect ledger(tab)[1] == taken_over and tab.attribute("Watch", "aria-pressed") == "false"
  expect not tab.is_visible("Drag on the page to take over. Shade lightly.")

  tab.click("Watch")
  wait(3s)
  expect ledger(tab)[1] > taken_over + 150_000
}

test "losing the GPU loses none of the shading" {
  set_time_limit(5m)
  tab = open_desk()
  scrub(tab, 600, 480, 700, 500, 8)
  tab.lose_gpu(missing_for: 1s)
  wait_for_gpu()
  point(tab, 790, 10)
  settle(tab)
  expect brightness(tab, 650, 490) < 130 and brightness(tab, 650, 560) > 170
}

test "without a GPU, the page says so" {
  set_time_limit(5m)
  tab = open_tab("/")

  // The browser takes a moment to say that it has none.
  wait(100ms)
  expect tab.is_visible("This page needs WebGPU.")
}
