import test_tabs { BrowserTab, css, open_tab, role, wait }
import ./helpers {
  brightness, color, draw_frame, heading, is_blue, is_orange, is_skin, is_yellow, ledger,
  loupe_color, open_desk, point, scrub, settle, wait_for_cards, wait_for_game, wait_for_gpu,
  wait_for_torn_page,
}

with test_tabs

test "a blank page lies on a wooden desk, under its binding" {
  set_time_limit(5m)
  tab = open_desk()
  draw_frame(tab)
  (paper, wood, cloth) = (color(tab, 700, 480), color(tab, -60, 590), color(tab, 400, -30))
  expect paper.r > 170 and paper.b > 140
  expect 30 < wood.r < 140 and wood.r > wood.g and wood.g > wood.b
  expect cloth.r > 90 and cloth.g < 60

  // The letterhead is printed in red.
  expect List
    .filled_by(16, k => color(tab, 322 + F64(k), 40))
    .any(ink => ink.r > 120 and ink.g < 150)
}

test "shading darkens the paper where it's done, and leaves a dent white" {
  set_time_limit(5m)
  tab = open_desk()
  scrub(tab, 60, 480, 240, 500, 8)
  scrub(tab, 560, 140, 740, 160, 8)
  draw_frame(tab)
  expect brightness(tab, 80, 490) < 130 and brightness(tab, 80, 430) > 180

  // The rail of the lighthouse crosses this column.
  column = List.filled_by(12, k => color(tab, 645, 144 + F64(k)).g)
  expect column.any(green => green > 180) and column.any(green => green < 120)
}

test "the card copies down the words that come up, and marks those that are crushed" {
  set_time_limit(5m)
  tab = open_desk()
  expect tab.texts(css(".verdict")) == ["0 of 7 recovered."] and tab.count(css(".read")) == 0
  expect tab.texts(css(".case small"))[..3] == ["1 page up", "1 page up", "2 pages up"]

  scrub(tab, 40, 255, 310, 360, 20)
  expect tab.texts(css(".read")) == ["ferry", "6:40", "two", "tickets"]
  expect tab.texts(css(".verdict")) == ["1 of 7 recovered."] and tab.count(css(".lost")) == 0

  tab.type("Pressure", "95")
  scrub(tab, 270, 505, 340, 545, 6)
  expect tab.count(css(".lost")) == 1
  expect tab.texts(css(".verdict")) == ["1 of 7 recovered. 1 crushed for good."]
}

test "the card marks damaged words, which can be told from unread and crushed ones by ear too" {
  set_time_limit(5m)
  tab = open_desk()
  blanks = tab.count(role(:img, "unread"))
  tab.type("Pressure", "70")
  scrub(tab, 435, 402, 750, 382, 1)
  expect tab.count(css(".case li:nth-child(5) .damaged")) == 3
  expect tab.count(role(:img, "damaged")) == 3 and tab.count(role(:img, "unread")) == blanks - 3
  expect tab.texts(css(".verdict")) == ["0 of 7 recovered. 1 damaged."]

  tab.type("Pressure", "100")
  scrub(tab, 435, 402, 750, 382, 1)
  expect tab.count(role(:img, "crushed")) == 3 and tab.count(css(".damaged")) == 0
}

test "the ledger follows the graphite from the pencil to the paper, the finger and the putty" {
  set_time_limit(5m)
  tab = open_desk()
  expect ledger(tab) == [250_000_000, 0, 0, 0]

  scrub(tab, 100, 400, 300, 420, 4)
  shaded = ledger(tab)
  expect shaded[1] > 0 and shaded == [250_000_000 - shaded[1], shaded[1], 0, 0]

  bar = tab.bounding_box(css(".shares"))
  expected_width = bar.width * F64(shaded[0]) / 250_000_000.0
  expect (tab.bounding_box(css(".shares .on-pencil")).width - expected_width).abs() < 0.1

  tab.click("Finger")
  scrub(tab, 100, 400, 300, 420, 2)
  smudged = ledger(tab)
  expect smudged[2] > 0 and smudged == [shaded[0], shaded[1] - smudged[2], smudged[2], 0]

  tab.press("3")
  scrub(tab, 100, 400, 300, 420, 2)
  lifted = ledger(tab)
  expect lifted[3] > 0 and lifted == [shaded[0], smudged[1] - lifted[3], smudged[2], lifted[3]]
}

test "keys and the wheel change the pressure, which is called crushing once it would crush" {
  set_time_limit(5m)
  tab = open_desk()
  expect tab.texts(css("output")) == ["Light"]
  for _ in 0..6 { tab.press("]") }
  expect tab.value("Pressure") == "60" and tab.texts(css("output")) == ["Firm"]

  tab.scroll_by(css("#desk"), 0.0, -25.0)
  expect tab.value("Pressure") == "61" and tab.texts(css("output")) == ["Crushing"]

  for _ in 0..14 { tab.press("[") }
  expect tab.value("Pressure") == "0" and tab.texts(css("output")) == ["Feather"]
}

// What the slider shows as each of these is picked up.
fn settings(tab: BrowserTab) -> List<Text> {
  ["Pencil", "Finger", "Putty"].map(tool => {
    tab.click(tool)
    tab.value("Pressure")
  })
}

test "each tool keeps its own pressure from page to page, and only the pencil's is ever red" {
  set_time_limit(5m)
  tab = open_desk()
  tab.click("Putty")
  tab.type("Pressure", "75")
  expect tab.texts(css("output")) == ["Hard"] and tab.count(css(".crushing")) == 0
  expect tab.attribute(css(".pressure"), "style") == "--safe: 100%;"

  tab.click("Pencil")
  expect tab.value("Pressure") == "30"
  expect tab.attribute(css(".pressure"), "style") == "--safe: 60%;"
  scrub(tab, 435, 402, 750, 382, 1)
  expect ledger(tab)[1] > 0 and tab.texts(css(".verdict")) == ["0 of 7 recovered."]

  tab.type("Pressure", "15")
  tab.click("Next page")
  tab.click("Tear it off")
  wait_for_cards()
  expect heading(tab) == "THINGS TO DO" and settings(tab) == ["15", "30", "75"]

  tab.click("Finger")
  for _ in 0..6 { tab.press("]") }
  expect tab.texts(css("output")) == ["Firm"]
  tab.scroll_by(css("#desk"), 0.0, -25.0)
  expect tab.texts(css("output")) == ["Hard"]

  tab.click("Pen")
  expect tab.value("Pressure") == "30"
  tab.type("Pressure", "90")
  expect tab.texts(css("output")) == ["Hard"] and settings(tab) == ["15", "61", "75"]
}

test "the ghost sets the pressure of the tool that it holds, and of no other" {
  set_time_limit(5m)
  tab = open_desk()
  tab.type("Pressure", "90")
  expect tab.count(css(".crushing")) == 1
  tab.click("Putty")
  tab.type("Pressure", "75")
  tab.click("Watch")
  wait(500ms)
  expect settings(tab) == ["35", "30", "75"]
}

test "a tool that's held still marks the page only when it's pressed harder than before" {
  set_time_limit(5m)
  tab = open_desk()
  point(tab, 400, 60)
  tab.pointer_down()
  wait_for_cards()
  landed = ledger(tab)[1]

  for pressure in ["60", "30"] { tab.type("Pressure", pressure) }
  wait_for_cards()
  pressed = ledger(tab)[1]
  expect pressed > landed > 0

  tab.type("Pressure", "60")
  wait_for_cards()
  tab.pointer_up()
  tab.type("Pressure", "100")
  wait_for_cards()
  expect ledger(tab)[1] == pressed
}

test "the keyboard alone can move a tool and shade with it" {
  set_time_limit(5m)
  tab = open_desk()
  tab.press("tab")
  for _ in 0..10 { tab.press("down") }
  wait_for_cards()
  expect ledger(tab)[1] == 0

  // The tool starts in the middle of the page, and goes ten cells at a time.
  for key in ["shift+left", "shift+right", "shift+left"] {
    for _ in 0..8 { tab.press(key) }
  }

  for _ in 0..10 { tab.press("up") }
  settle(tab)
  expect brightness(tab, 350, 400) < 150
  expect brightness(tab, 300, 400) > 180 and brightness(tab, 350, 430) > 180

  // The slider keeps its own arrows.
  shaded = ledger(tab)
  tab.press_in("Pressure", "shift+right")
  wait_for_cards()
  expect tab.value("Pressure") == "31" and ledger(tab) == shaded
}

test "every tool does its job from the keyboard, which can take it from the ghost" {
  set_time_limit(5m)
  tab = open_desk(with_ghost: true)
  tab.press("tab")
  tab.press("left")
  expect tab.attribute("Watch", "aria-pressed") == "false"

  // The ledger lists the paper, the finger and the putty in the order of these tools' keys.
  for tool in 1..=3 {
    tab.press("{tool}")
    wait_for_cards()
    before = ledger(tab)[tool]
    for key in ["shift+left", "shift+right"] { tab.press(key) }
    wait_for_cards()
    expect ledger(tab)[tool] > before
  }

  tab.press("4")
  tab.press_in("Tear it off", "enter")
  for _ in 0..4 { tab.press("shift+right") }
  tab.press("1")
  for key in ["shift+left", "shift+right", "shift+left"] {
    for _ in 0..4 { tab.press(key) }
  }

  wait_for_cards()
  expect tab.texts(css(".read")) == ["your own hand"]
}

test "the tool that's chosen follows the pointer, and the others lie beside the pad" {
  set_time_limit(5m)
  tab = open_desk()
  point(tab, 400, 200)
  settle(tab)
  expect is_yellow(color(tab, 505, 308)) and not is_yellow(color(tab, -45, 320))
  expect is_blue(color(tab, -92, 320)) and not is_blue(color(tab, -112, 320))
  expect color(tab, 404, 204).g < 110 and is_blue(color(tab, -72, 76))

  tab.click("Putty")
  settle(tab)
  expect is_yellow(color(tab, -45, 320)) and not is_yellow(color(tab, 505, 308))
  expect is_blue(color(tab, 400, 200)) and not is_blue(color(tab, -72, 76))
  expect not is_skin(color(tab, 430, 262))

  point(tab, -45, 320)
  draw_frame(tab)
  expect is_blue(color(tab, -45, 320))

  point(tab, 400, 200)
  tab.click("Finger")
  settle(tab)
  expect is_skin(color(tab, 430, 262)) and is_blue(color(tab, -72, 76))
}

test "the finger and the putty show the graphite that they've taken" {
  set_time_limit(5m)
  tab = open_desk()
  tab.type("Pressure", "60")
  scrub(tab, 100, 380, 700, 440, 6)
  tab.click("Finger")
  tab.type("Pressure", "60")
  point(tab, 400, 100)
  settle(tab)
  (clean_finger, clean_putty) = (brightness(tab, 389, 104), brightness(tab, -72, 76))

  scrub(tab, 100, 400, 700, 420, 2)
  tab.click("Putty")
  tab.type("Pressure", "60")
  scrub(tab, 100, 380, 700, 440, 3)
  tab.click("Finger")
  point(tab, 400, 100)
  settle(tab)
  expect brightness(tab, 389, 104) < clean_finger - 20
  expect brightness(tab, -72, 76) < clean_putty - 10
}

test "the loupe shows the tip sinking into the paper, and the hollow that crushing leaves" {
  set_time_limit(5m)
  tab = open_desk()
  tab.type("Pressure", "55")
  point(tab, 740, 330)
  settle(tab)
  expect loupe_color(tab, 0, 300).g < 80 and loupe_color(tab, 0, 248).g > 110
  expect loupe_color(tab, 0, 190).b > 170

  tab.pointer_down()
  settle(tab)
  expect loupe_color(tab, 0, 248).g < 80 and is_orange(loupe_color(tab, 0, 190))
  expect loupe_color(tab, 30, 190).b > 170 and loupe_color(tab, 0, 140).b > 150

  tab.pointer_up()
  tab.type("Pressure", "100")
  scrub(tab, 710, 330, 740, 330, 3)
  settle(tab)
  expect loupe_color(tab, -10, 150).r < 170 and loupe_color(tab, 40, 150).r > 190
}

test "the loupe shows graphite as a black layer on the fibers" {
  set_time_limit(5m)
  tab = open_desk()
  point(tab, 700, 330)
  settle(tab)
  expect loupe_color(tab, 40, 234).g > 110

  tab.type("Pressure", "60")
  scrub(tab, 780, 325, 700, 335, 5)
  settle(tab)
  expect loupe_color(tab, 40, 234).g < 40 and loupe_color(tab, -45, 234).g > 110
}

test "erasing crushed paper leaves a scar" {
  set_time_limit(5m)
  tab = open_desk()
  draw_frame(tab)
  unharmed = brightness(tab, 300, 430)

  tab.type("Pressure", "100")
  scrub(tab, 250, 420, 350, 440, 4)
  tab.click("Putty")
  tab.type("Pressure", "100")
  scrub(tab, 230, 415, 370, 445, 8)
  draw_frame(tab)
  expect unharmed - 40 < brightness(tab, 300, 430) < unharmed - 10
}

test "on a phone the pad and the tools fit, and a finger can shade" {
  set_time_limit(5m)
  tab = open_desk()
  tab.resize(390, 800)
  (page, tools) = (tab.bounding_box(css("#page")), tab.bounding_box(css(".toolbar")))
  expect page.x >= 0.0 and page.width > 350.0 and page.x + page.width <= 390.0
  expect tools.y > page.y + page.height and tools.x >= 0.0 and tools.x + tools.width <= 390.0

  // A second finger that lands meanwhile is ignored, so nothing is drawn between the two.
  tab.finger_down(css("#desk"), page.x + 40.0, page.y + 40.0)
  tab.finger_down(css("#desk"), page.x + 40.0, page.y + 240.0, finger: 2)
  tab.finger_move(css("#desk"), page.x + 140.0, page.y + 40.0)
  tab.finger_up(finger: 2)
  tab.finger_up()
  wait_for_cards()
  expect 100_000 < ledger(tab)[1] < 250_000
}

test "the tools are clear of the window's edges and of the cards, whichever way a phone is held" {
  set_time_limit(5m)
  tab = open_tab("/")
  for (long, short) in [(568, 320), (640, 360), (667, 375), (844, 390), (1024, 768)] {
    for (width, height) in [(long, short), (short, long)] {
      tab.resize(width, height)
      for button in tab.bounding_boxes(css(".toolbar button")) {
        expect button.x >= 0.0 and button.x + button.width <= F64(width)
        expect button.y + button.height <= F64(height)
        expect not button.overlaps(tab.bounding_box(css("aside")))
      }
    }
  }
}

test "the pencil wears down, and turning it gives a sharp edge" {
  set_time_limit(5m)
  tab = open_desk()
  expect tab.texts(css(".loupe small")) == ["The pencil is wearing down"]

  tab.type("Pressure", "60")
  scrub(tab, 50, 300, 750, 400, 4)
  expect tab.texts(css(".loupe small")) == ["The pencil is worn flat"]

  // This place is just beside the pencil's axis, so only a blunt point covers it.
  point(tab, 400, 100)
  settle(tab)
  expect color(tab, 404.5, 99.5).g < 110

  tab.click("Turn the pencil")
  settle(tab)
  expect tab.texts(css(".loupe small")) == ["The pencil is sharp"]
  expect color(tab, 404.5, 99.5).g > 150
}

test "tearing off a page asks first, and then it flies away and leaves the next story" {
  set_time_limit(5m)
  tab = open_desk()
  tab.type("Pressure", "60")
  scrub(tab, 600, 480, 700, 560, 8)
  tab.click("Next page")
  tab.click("Cancel")
  wait_for_cards()
  expect heading(tab) == "HOTEL MERIDIAN"

  tab.click("Next page")
  tab.click("Tear it off")
  point(tab, 790, 10)

  // The torn page has only just begun to fly.
  wait_for_game()
  draw_frame(tab)
  expect brightness(tab, 670, 500) > 170 and brightness(tab, 508, 632) < 110

  settle(tab)
  expect color(tab, -60, 590).r < 140
  expect heading(tab) == "THINGS TO DO" and ledger(tab) == [250_000_000, 0, 0, 0]
}

// Tries each way to leave the page, and declines.
fn is_asked_before_leaving(tab: BrowserTab) -> Bool {
  for button in ["Next page", "Pen"] {
    tab.click(button)
    if not tab.is_visible("Tear it off") { return false }
    tab.click("Cancel")
  }

  true
}

test "a note that the player wrote isn't torn off unasked, even before it has been shaded" {
  set_time_limit(5m)
  tab = open_desk()
  tab.click("Pen")
  scrub(tab, 100, 100, 300, 300, 3)
  tab.click("Next page")
  wait_for_cards()
  expect heading(tab) == "THE SHEET BELOW" and is_asked_before_leaving(tab)
}

test "the ghost's shading is torn off unasked, but not the player's that it's helping with" {
  set_time_limit(5m)
  tab = open_desk(with_ghost: true)
  tab.click("Next page")
  wait_for_cards()
  expect heading(tab) == "THINGS TO DO"

  scrub(tab, 600, 480, 700, 560, 2)
  tab.click("Watch")
  wait_for_cards()
  expect is_asked_before_leaving(tab)
}

test "the pen writes in ink, and its line comes up white on the sheet below" {
  set_time_limit(5m)
  tab = open_desk()
  tab.click("Pen")
  wait_for_torn_page()
  expect heading(tab) == "A FRESH SHEET"

  // The ink is drawn on the sheet just once, so the GPU has to be drawing then.
  point(tab, 300, 200)
  tab.set_gpu_drawing(true)
  tab.pointer_down()
  point(tab, 300, 400)
  tab.pointer_up()
  draw_frame(tab)
  expect is_blue(color(tab, 300, 300)) and not is_blue(color(tab, 310, 300))
  expect is_blue(color(tab, 391, 486))

  tab.set_gpu_drawing(false)
  tab.click("Pencil")
  wait_for_torn_page()
  scrub(tab, 240, 290, 360, 310, 8)
  draw_frame(tab)
  expect heading(tab) == "THE SHEET BELOW"
  expect brightness(tab, 300, 300) > 200 and brightness(tab, 290, 300) < 140
}

test "the ghost is shading when the page opens, and stops when the player presses" {
  set_time_limit(5m)
  tab = open_desk(with_ghost: true)
  draw_frame(tab)
  expect tab.is_visible("Drag on the page to take over. Shade lightly.")
  expect brightness(tab, 100, 160) < 175 and brightness(tab, 650, 300) > 190
  expect tab.texts(css(".read"))[0] == "Meet"

  // One dab, and no line from where the ghost was.
  tab.set_gpu_drawing(false)
  point(tab, 700, 550)
  before = ledger(tab)[1]
  tab.pointer_down()
  tab.pointer_up()
  wait(500ms)
  taken_over = ledger(tab)[1]
  expect taken_over - before < 150_000
  wait(2s)
  expect ledger(tab)[1] == taken_over and tab.attribute("Watch", "aria-pressed") == "false"
  expect not tab.is_visible("Drag on the page to take over. Shade lightly.")

  tab.click("Watch")
  wait(3s)
  expect ledger(tab)[1] > taken_over + 150_000
}

test "losing the GPU loses none of the shading" {
  set_time_limit(5m)
  tab = open_desk()
  scrub(tab, 600, 480, 700, 500, 8)
  tab.lose_gpu(missing_for: 1s)
  wait_for_gpu()
  point(tab, 790, 10)
  settle(tab)
  expect brightness(tab, 650, 490) < 130 and brightness(tab, 650, 560) > 170
}

test "the help gives advice and the keys" {
  set_time_limit(5m)
  tab = open_tab("/")
  tab.click("How it works")
  expect tab.has_text(css("dialog"), "leaves the dents white") and tab.is_visible("Press lighter")
  expect tab.has_text(css("dialog"), "A damaged word may or may not come up.")
  expect tab.has_text(css("dialog"), "Undo, or Ctrl+Z or Cmd+Z, takes back your last stroke")
  expect tab.is_visible("Undo the last stroke")
  expect tab.has_text(css("dialog"), "Copy link gives a link that opens the same page for a friend")
  tab.resize(390, 640)
  tab.click("Back to the pad")
  tab.click("How it works")
  expect tab.bounding_box(css("dialog h2")).y > 0.0
  tab.click("Back to the pad")
  expect not tab.is_visible("Press lighter")
}

test "without a GPU, the page says so" {
  set_time_limit(5m)
  tab = open_tab("/")

  // The browser takes a moment to say that it has none.
  wait(100ms)
  expect tab.is_visible("This page needs WebGPU.")
}
