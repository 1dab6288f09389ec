// Undo on the page: its button, its keys, and what the cards and the picture then show.
import test_tabs { BrowserTab, css, role, wait }
import ./helpers {
  brightness, color, copy_link, draw, draw_frame, heading, is_blue, ledger, open_desk, point, scrub,
  settle, take_pen, take_pencil, wait_for_cards, wait_for_game, wait_for_gpu, wait_for_torn_page,
  wait_one_frame,
}

with test_tabs

// It waits for the ledger to catch up, as the next two do.
fn line(tab: BrowserTab, from: (F64, F64), to: (F64, F64)) {
  draw(tab, [from, to])
  wait_for_cards()
}

fn click_undo(tab: BrowserTab) {
  tab.click("Undo")
  wait_for_cards()
}

fn press(tab: BrowserTab, keys: Str) {
  tab.press(keys)
  wait_for_cards()
}

test "Undo moves a line onto the putty, and is disabled before and after" {
  set_time_limit(5m)
  tab = open_desk()
  expect tab.is_disabled("Undo")
  line(tab, (60, 130), (400, 130))
  drawn = ledger(tab)
  click_undo(tab)
  expect drawn[1] > 0 and ledger(tab) == [drawn[0], 0, 0, drawn[1]]
  expect tab.is_disabled("Undo") and tab.is_focused(css("#desk"))

  press(tab, "ctrl+z")
  expect ledger(tab) == [drawn[0], 0, 0, drawn[1]]
}

test "the keys undo a line after a click on the desk, and leave the tool and its pressure" {
  set_time_limit(5m)
  tab = open_desk()
  line(tab, (60, 130), (400, 130))
  first = ledger(tab)[1]
  line(tab, (200, 80), (200, 200))
  draw(tab, [(-100, 560)])
  tab.click("Finger")
  tab.type("Pressure", "55")
  press(tab, "ctrl+shift+z")
  expect ledger(tab)[1] > first

  press(tab, each("ctrl+z", "meta+z"))
  expect ledger(tab)[1] == first and tab.is_disabled("Undo")
  expect tab.attribute("Finger", "aria-pressed") == "true" and tab.value("Pressure") == "55"
}

test "undoing the finger or the putty leaves the ledger as it was" {
  set_time_limit(5m)
  tab = open_desk()
  scrub(tab, 100, 400, 300, 420, 4)
  shaded = ledger(tab)
  for (tool, pressure) in [("Finger", "55"), ("Putty", "40")] {
    tab.click(tool)
    tab.type("Pressure", pressure)
    line(tab, (100, 410), (300, 410))
    expect ledger(tab) != shaded
    click_undo(tab)
    expect ledger(tab) == shaded
  }
}

test "Undo waits for the tool to lift, and then the paper looks clean and the card keeps its word" {
  set_time_limit(5m)
  tab = open_desk()
  point(tab, 30, 85)
  tab.pointer_down()
  for k in 1..16 { point(tab, F64(30 + k % 2 * 100), F64(85 + k * 4)) }
  press(tab, "ctrl+z")
  expect tab.texts(css(".read")) == ["Meet"] and tab.is_disabled("Undo") and ledger(tab)[3] == 0

  tab.pointer_up()
  point(tab, 790, 10)
  settle(tab)
  expect brightness(tab, 45, 115) < 150

  click_undo(tab)
  expect brightness(tab, 45, 115) > 180 and ledger(tab)[1] == 0
  expect tab.texts(css(".read")) == ["Meet"]
}

test "undoing a stroke in the red leaves its word crushed" {
  set_time_limit(5m)
  tab = open_desk()
  tab.type("Pressure", "95")
  scrub(tab, 270, 505, 340, 545, 6)
  click_undo(tab)
  expect ledger(tab)[1] == 0
  expect tab.texts(css(".verdict")) == ["0 of 7 recovered. 1 crushed for good."]
}

test "the keys undo the last of three arrows" {
  set_time_limit(5m)
  tab = open_desk()
  for key in ["tab", "shift+right", "shift+right"] { press(tab, key) }
  twice = ledger(tab)[1]
  press(tab, "shift+right")
  expect ledger(tab)[1] > twice
  press(tab, "ctrl+z")
  expect ledger(tab)[1] == twice
}

test "Watch disables Undo until the player's next stroke, however briefly it's on" {
  set_time_limit(20m)
  tab = open_desk()
  line(tab, (60, 130), (400, 130))
  tab.click("Watch")
  tab.click("Watch")
  wait_for_cards()
  expect tab.is_disabled("Undo")

  line(tab, (60, 160), (400, 160))
  tab.click("Watch")
  wait_one_frame()
  expect tab.is_disabled("Undo")
  tab.set_frame_rate(4)
  wait(10s)
  tab.set_frame_rate(10)
  tab.click("Watch")
  wait_for_cards()
  expect tab.is_disabled("Undo")

  as_left = ledger(tab)[1]
  tab.type("Pressure", "30")
  line(tab, (60, 130), (400, 130))
  click_undo(tab)
  expect ledger(tab)[1] == as_left and ledger(tab)[3] > 0
}

test "Undo is disabled while the GPU is lost, and its stroke is still there afterward" {
  set_time_limit(5m)
  tab = open_desk()
  line(tab, (60, 130), (400, 130))
  tab.lose_gpu(missing_for: 1s)
  wait(500ms)
  expect tab.is_disabled("Undo")
  wait_for_gpu()
  click_undo(tab)
  expect ledger(tab)[1] == 0
}

test "undone ink leaves the page and the link, and the typing stays" {
  set_time_limit(20m)
  tab = open_desk()
  take_pen(tab)
  line(tab, (300, 200), (300, 300))
  line(tab, (300, 300), (450, 300))
  point(tab, 790, 10)
  wait_for_torn_page()

  // The ink is drawn on the sheet just once, so the GPU has to be drawing then.
  tab.set_gpu_drawing(true)
  tab.type("Note", "Dig here")
  draw_frame(tab)
  expect is_blue(color(tab, 400, 300))

  click_undo(tab)
  expect is_blue(color(tab, 300, 250)) and not is_blue(color(tab, 400, 300))
  expect tab.value("Note") == "Dig here"

  tab.set_gpu_drawing(false)
  take_pencil(tab)
  expect tab.texts(css(".setting"))
    == ["Someone wrote on the pages above this one, and tore them off."]
  link = copy_link(tab)

  take_pen(tab)
  tab.click("Tear it off")
  wait_for_game()
  line(tab, (300, 200), (300, 300))
  tab.type("Note", "Dig here")
  take_pencil(tab)
  expect copy_link(tab) == link
}

test "the keys leave ink alone in a field, and undoing the only line leaves empty sheets" {
  set_time_limit(20m)
  tab = open_desk()
  take_pen(tab)
  line(tab, (300, 200), (300, 300))
  for field in ["Note", "Across"] { tab.press_in(field, "ctrl+z") }
  wait_for_cards()
  click_undo(tab)
  take_pencil(tab)
  expect heading(tab) == "THINGS TO DO" and tab.is_disabled("Undo")
}

test "the keys undo typing in a field, and only ink outside one" {
  set_time_limit(20m)
  tab = open_desk()
  take_pen(tab)
  tab.press_in("Note", "a")
  line(tab, (300, 200), (300, 300))
  for _ in 0..2 { press(tab, "ctrl+z") }
  expect tab.value("Note") == "a" and tab.is_disabled("Undo")

  tab.press_in("Note", "ctrl+z")
  expect tab.value("Note") == ""
}

test "adding, switching or clearing a sheet disables Undo until the next stroke" {
  set_time_limit(20m)
  tab = open_desk()
  take_pen(tab)
  for step in 0..3 {
    line(tab, (300, 200), (300, 300))
    expect not tab.is_disabled("Undo")
    match step {
      0 => tab.click("Add a sheet")
      1 => tab.click(role(:tab, "Sheet 1"))
      else => for button in ["Clear this sheet", "Clear it"] { tab.click(button) }
    }

    wait_for_cards()
    expect tab.is_disabled("Undo")
  }
}
