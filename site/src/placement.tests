import test_tabs { BrowserTab, css, open_blank_tab, open_tab, wait }
import ./helpers { ledger, open_desk, scrub, take_pen, wait_for_cards, wait_for_game }

with test_tabs

fn is_within(tab: BrowserTab, target: Str, width: Int) -> Bool {
  box = tab.bounding_box(target)
  box.x >= 0.0 and box.x + box.width <= F64(width)
}

test "in a small, wide window the pad, the help and the card can all be used" {
  set_time_limit(20m)
  (width, height) = each((412, 400), (480, 320), (320, 180))
  tab = open_desk()
  tab.resize(width, height)

  // The title is on one line.
  expect tab.bounding_box(css(".case h2")).height < 30.0
  for target in [css("#page"), css(".case"), "How it works", "Pen"] {
    expect is_within(tab, target, width)
  }

  scrub(tab, 40, 255, 310, 360, 20)
  expect tab.texts(css(".read")) == ["ferry", "6:40", "two", "tickets"]

  tab.click("How it works")
  expect not tab.overflows_horizontally(css("dialog"))
  tab.click("Back to the pad")
  take_pen(tab)
  tab.click("Tear it off")
  wait_for_game()
  tab.type("Note", "Dig here")
  expect tab.value("Note") == "Dig here" and tab.bounding_box("Note").width >= 120.0
  expect is_within(tab, "Note", width) and not tab.overflows_horizontally(css("html, aside"))
}

test "a small window that has been scrolled is shaded where the pointer is" {
  set_time_limit(5m)
  tab = open_desk()
  tab.resize(412, 400)
  tab.scroll_by(css(".toolbar"), 0.0, 60.0)

  // The browser scrolls smoothly, so it isn't there at once.
  wait(300ms)
  expect tab.bounding_box(css("#desk")).y == -60.0

  scrub(tab, 40, 255, 310, 360, 20)
  expect tab.texts(css(".read")) == ["ferry", "6:40", "two", "tickets"]
}

fn place_of(tab: BrowserTab, selector: Str) -> List<F64> {
  box = tab.bounding_box(css(selector))
  [box.x, box.y, box.width, box.height].map(length => length.round())
}

test "on a laptop and on a phone, the desk fills the window, with the pad and the cards on it" {
  set_time_limit(5m)
  tab = open_desk()
  tab.resize(1280, 800)
  expect ["#desk", "#page", "aside"].map(part => place_of(tab, part))
    == [[0.0, 0.0, 1280.0, 800.0], [131.0, 95.0, 777.0, 583.0], [936.0, 0.0, 344.0, 800.0]]

  tab.resize(390, 760)
  expect ["#desk", "#page", "aside"].map(part => place_of(tab, part))
    == [[0.0, 0.0, 390.0, 760.0], [10.0, 32.0, 370.0, 278.0], [0.0, 424.0, 390.0, 336.0]]
}

test "on a phone the pad and the tools fit, and a finger can shade" {
  set_time_limit(5m)
  tab = open_desk()
  tab.resize(390, 800)
  (page, tools) = (tab.bounding_box(css("#page")), tab.bounding_box(css(".toolbar")))
  expect page.x >= 0.0 and page.width > 350.0 and page.x + page.width <= 390.0
  expect tools.y > page.y + page.height and tools.x >= 0.0 and tools.x + tools.width <= 390.0

  // A second finger that lands meanwhile is ignored, so nothing is drawn between the two.
  tab.finger_down(css("#desk"), page.x + 40.0, page.y + 40.0)
  tab.finger_down(css("#desk"), page.x + 40.0, page.y + 240.0, finger: 2)
  tab.finger_move(css("#desk"), page.x + 140.0, page.y + 40.0)
  tab.finger_up(finger: 2)
  tab.finger_up()
  wait_for_cards()
  expect 100_000 < ledger(tab)[1] < 250_000
}

test "the tools are clear of the window's edges and of the cards, whichever way a phone is held" {
  set_time_limit(5m)
  tab = open_tab("/")
  for (long, short) in [(568, 320), (640, 360), (667, 375), (844, 390), (1024, 768)] {
    for (width, height) in [(long, short), (short, long)] {
      tab.resize(width, height)
      for button in tab.bounding_boxes(css(".toolbar button")) {
        expect button.x >= 0.0 and button.x + button.width <= F64(width)
        expect button.y + button.height <= F64(height)
        expect not button.overlaps(tab.bounding_box(css("aside")))
      }
    }
  }
}

test "on a phone, Undo is on the screen and in a row with the other buttons" {
  set_time_limit(5m)
  tab = open_blank_tab()
  tab.add_touch_screen()
  tab.visit("/")
  for (width, height) in [(320, 568), (360, 640), (390, 844), (568, 320), (844, 390)] {
    tab.resize(width, height)
    (undo, last) = (tab.bounding_box("Undo"), tab.bounding_box("Next page"))
    expect undo.width >= 44.0 and undo.x >= 0.0 and last.x + last.width <= F64(width)
    expect undo.y == last.y and undo.y + undo.height <= F64(height)
  }
}
