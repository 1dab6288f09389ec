import test_tabs { BrowserTab, css, wait }
import ./helpers { open_desk, scrub, take_pen, wait_for_game }

with test_tabs

fn is_within(tab: BrowserTab, target: Str, width: Int) -> Bool {
  box = tab.bounding_box(target)
  box.x >= 0.0 and box.x + box.width <= F64(width)
}

test "in a small, wide window the pad, the help and the card can all be used" {
  set_time_limit(20m)
  (width, height) = each((412, 400), (480, 320), (320, 180))
  tab = open_desk()
  tab.resize(width, height)

  // The title is on one line.
  expect tab.bounding_box(css(".case h2")).height < 30.0
  for target in [css("#page"), css(".case"), "How it works", "Pen"] {
    expect is_within(tab, target, width)
  }

  scrub(tab, 40, 255, 310, 360, 20)
  expect tab.texts(css(".read")) == ["ferry", "6:40", "two", "tickets"]

  tab.click("How it works")
  expect not tab.overflows_horizontally(css("dialog"))
  tab.click("Back to the pad")
  take_pen(tab)
  tab.click("Tear it off")
  wait_for_game()
  tab.type("Note", "Dig here")
  expect tab.value("Note") == "Dig here" and tab.bounding_box("Note").width >= 120.0
  expect is_within(tab, "Note", width) and not tab.overflows_horizontally(css("html, aside"))
}

test "a small window that has been scrolled is shaded where the pointer is" {
  set_time_limit(5m)
  tab = open_desk()
  tab.resize(412, 400)
  tab.scroll_by(css(".toolbar"), 0.0, 60.0)

  // The browser scrolls smoothly, so it isn't there at once.
  wait(300ms)
  expect tab.bounding_box(css("#desk")).y == -60.0

  scrub(tab, 40, 255, 310, 360, 20)
  expect tab.texts(css(".read")) == ["ferry", "6:40", "two", "tickets"]
}

fn place_of(tab: BrowserTab, selector: Str) -> List<F64> {
  box = tab.bounding_box(css(selector))
  [box.x, box.y, box.width, box.height].map(length => length.round())
}

test "on a laptop and on a phone, the desk fills the window, with the pad and the cards on it" {
  set_time_limit(5m)
  tab = open_desk()
  tab.resize(1280, 800)
  expect ["#desk", "#page", "aside"].map(part => place_of(tab, part))
    == [[0.0, 0.0, 1280.0, 800.0], [131.0, 95.0, 777.0, 583.0], [936.0, 0.0, 344.0, 800.0]]

  tab.resize(390, 760)
  expect ["#desk", "#page", "aside"].map(part => place_of(tab, part))
    == [[0.0, 0.0, 390.0, 760.0], [10.0, 32.0, 370.0, 278.0], [0.0, 424.0, 390.0, 336.0]]
}
