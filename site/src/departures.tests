import test_tabs { BrowserTab, css, role, wait }
import ./helpers { copy_link, draw, open_desk, scrub, take_pen, take_pencil }

with test_tabs

fn heading(tab: BrowserTab) -> Text { tab.texts(css(".case h2"))[0] }

fn pressed_buttons(tab: BrowserTab) -> List<Text> {
  buttons: List<Text> = ["Pencil", "Finger", "Putty", "Pen", "Watch"]
  buttons.filter(button => tab.attribute(button, "aria-pressed") == "true")
}

fn answer(tab: BrowserTab, button: Str) {
  wait(200ms)
  expect tab.is_visible("Tear off this page?")
  tab.click(button)
  wait(200ms)
}

test "a title, a setting and an ending aren't torn off unasked, though they'd leave no dent" {
  set_time_limit(20m)
  tab = open_desk()
  take_pen(tab)
  typing = [("Title", "THE SHED"), ("Setting", "Grandad hid it."), ("Ending", "Under the pots.")]
  for (field, text) in typing { tab.type(field, text) }
  draw(tab, [(300, 200), (300, 300)])
  wait(200ms)
  tab.click("Undo")

  for way_out in ["Pencil", "Watch", "Next page", "n"] {
    if way_out == "n" { tab.press_in(role(:tab, "Sheet 1"), "n") } else { tab.click(way_out) }
    answer(tab, "Cancel")
    expect pressed_buttons(tab) == ["Pen"] and heading(tab) == "A FRESH SHEET"
    for (field, text) in typing { expect tab.value(field) == text }
  }

  tab.click("Pencil")
  answer(tab, "Tear it off")
  expect pressed_buttons(tab) == ["Pencil"] and heading(tab) == "THINGS TO DO"
}

test "a caption alone is asked about, and agreeing gives the next story to the chosen hand" {
  set_time_limit(20m)
  (way_out, wanted) = each(("Putty", "Putty"), ("Watch", "Pencil Watch"))
  tab = open_desk()
  take_pen(tab)
  tab.type("Caption", "a key")
  tab.click(way_out)
  answer(tab, "Tear it off")
  expect pressed_buttons(tab).join(" ") == wanted and heading(tab) == "THINGS TO DO"
}

test "spaces alone are torn off unasked, and so is a title that has a note" {
  set_time_limit(20m)
  tab = open_desk()
  take_pen(tab)
  tab.type("Title", "   ")
  take_pencil(tab)
  expect heading(tab) == "THINGS TO DO"

  take_pen(tab)
  tab.type("Title", "THE SHED")
  tab.type("Note", "Dig here")
  take_pencil(tab)
  expect heading(tab) == "THE SHED" and not tab.is_visible("Tear off this page?")
}

// The test's tab always agrees, so it's on a new page afterward.
fn is_asked_at_reload(tab: BrowserTab) -> Bool {
  before = tab.browser_messages().size
  tab.reload()
  wait(200ms)
  tab.browser_messages()[before..] == ["Leave site?"]
}

test "the browser asks before a reload loses a note, or a mystery whose link has been copied" {
  set_time_limit(20m)
  tab = open_desk()
  for stage in 0..4 {
    take_pen(tab)
    tab.type("Note", "Dig here")
    if stage >= 1 { take_pencil(tab) }
    if stage >= 2 { _ = copy_link(tab) }
    if stage >= 3 {
      tab.click("Next page")
      answer(tab, "Tear it off")
    }

    expect is_asked_at_reload(tab) == (stage < 3)
  }
}

test "the browser doesn't ask on a shaded story, a shaded mystery from a link, or blank sheets" {
  set_time_limit(20m)
  tab = open_desk()
  scrub(tab, 600, 480, 700, 560, 2)
  expect not is_asked_at_reload(tab)

  take_pen(tab)
  expect not is_asked_at_reload(tab)

  take_pen(tab)
  tab.type("Note", "Dig here")
  take_pencil(tab)
  tab.visit(copy_link(tab))
  tab.click("Tear it off")
  scrub(tab, 600, 480, 700, 560, 2)
  expect heading(tab) == "THE SHEET BELOW" and not is_asked_at_reload(tab)
}
