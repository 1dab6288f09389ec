import test_tabs { css }
import ./helpers {
  brightness, heading, ledger, open_desk, point, settle, wait_for_cards, wait_for_game,
}

with test_tabs

// A test's tab can't turn the wheel with Ctrl held, so test/buttons.py does that.
test "a trackpad's small turns add up to a step" {
  set_time_limit(5m)
  tab = open_desk()
  for wanted in ["30", "30", "31"] {
    tab.scroll_by(css("#desk"), 0.0, -10.0)
    expect tab.value("Pressure") == wanted
  }
}

test "keys turn the pencil and the pages, and each new page brings a new pencil" {
  set_time_limit(5m)
  tab = open_desk()
  for key in ["tab", "t"] { tab.press(key) }
  wait_for_cards()
  expect tab.texts(css(".loupe small")) == ["The pencil is sharp"]

  for story in ["THINGS TO DO", "GALLERY CAFE", "MT. WREN OBSERVATORY", "HOTEL MERIDIAN"] {
    tab.press("n")
    wait_for_game()
    expect heading(tab) == story and not tab.is_visible("Tear off this page?")
  }

  expect tab.texts(css(".loupe small")) == ["The pencil is wearing down"]
}

test "a tool that's held still marks the page only when it's pressed harder than before" {
  set_time_limit(5m)
  tab = open_desk()
  point(tab, 400, 60)
  tab.pointer_down()
  wait_for_cards()
  landed = ledger(tab)[1]

  for pressure in ["60", "30"] { tab.type("Pressure", pressure) }
  wait_for_cards()
  pressed = ledger(tab)[1]
  expect pressed > landed > 0

  tab.type("Pressure", "60")
  wait_for_cards()
  tab.pointer_up()
  tab.type("Pressure", "100")
  wait_for_cards()
  expect ledger(tab)[1] == pressed
}

test "the keyboard alone can move a tool and shade with it" {
  set_time_limit(5m)
  tab = open_desk()
  tab.press("tab")
  for _ in 0..10 { tab.press("down") }
  wait_for_cards()
  expect ledger(tab)[1] == 0

  // The tool starts in the middle of the page, and goes ten cells at a time.
  for key in ["shift+left", "shift+right", "shift+left"] {
    for _ in 0..8 { tab.press(key) }
  }

  for _ in 0..10 { tab.press("up") }
  settle(tab)
  expect brightness(tab, 350, 400) < 150
  expect brightness(tab, 300, 400) > 180 and brightness(tab, 350, 430) > 180

  // The slider keeps its own arrows.
  shaded = ledger(tab)
  tab.press_in("Pressure", "shift+right")
  wait_for_cards()
  expect tab.value("Pressure") == "31" and ledger(tab) == shaded
}

test "every tool does its job from the keyboard, which can take it from the ghost" {
  set_time_limit(5m)
  tab = open_desk(with_ghost: true)
  tab.press("tab")
  tab.press("left")
  expect tab.attribute("Watch", "aria-pressed") == "false"

  // The ledger lists the paper, the finger and the putty in the order of these tools' keys.
  for tool in 1..=3 {
    tab.press("{tool}")
    wait_for_cards()
    before = ledger(tab)[tool]
    for key in ["shift+left", "shift+right"] { tab.press(key) }
    wait_for_cards()
    expect ledger(tab)[tool] > before
  }

  tab.press("4")
  tab.press_in("Tear it off", "enter")
  for _ in 0..4 { tab.press("shift+right") }
  tab.press("1")
  for key in ["shift+left", "shift+right", "shift+left"] {
    for _ in 0..4 { tab.press(key) }
  }

  wait_for_cards()
  expect tab.texts(css(".read")) == ["your own hand"]
}
