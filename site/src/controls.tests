import test_tabs { css }
import ./helpers { heading, open_desk, wait_for_cards, wait_for_game }

with test_tabs

// A test's tab can't turn the wheel with Ctrl held, so test/buttons.py does that.
test "a trackpad's small turns add up to a step" {
  set_time_limit(5m)
  tab = open_desk()
  for wanted in ["30", "30", "31"] {
    tab.scroll_by(css("#desk"), 0.0, -10.0)
    expect tab.value("Pressure") == wanted
  }
}

test "keys turn the pencil and the pages, and each new page brings a new pencil" {
  set_time_limit(5m)
  tab = open_desk()
  for key in ["tab", "t"] { tab.press(key) }
  wait_for_cards()
  expect tab.texts(css(".loupe small")) == ["The pencil is sharp"]

  for story in ["THINGS TO DO", "GALLERY CAFE", "MT. WREN OBSERVATORY", "HOTEL MERIDIAN"] {
    tab.press("n")
    wait_for_game()
    expect heading(tab) == story and not tab.is_visible("Tear off this page?")
  }

  expect tab.texts(css(".loupe small")) == ["The pencil is wearing down"]
}
