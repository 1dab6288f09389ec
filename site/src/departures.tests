import test_tabs { BrowserTab, css, role }
import ./helpers {
  birthday_link, brightness, card_rows, color, copy_link, draw, draw_frame, heading, ledger,
  open_desk, point, scrub, settle, take_pen, take_pencil, wait_for_cards, wait_for_game,
  wait_one_frame,
}

with test_tabs

fn pressed_buttons(tab: BrowserTab) -> List<Text> {
  buttons: List<Text> = ["Pencil", "Finger", "Putty", "Pen", "Watch"]
  buttons.filter(button => tab.attribute(button, "aria-pressed") == "true")
}

fn answer(tab: BrowserTab, button: Str) {
  wait_for_game()
  expect tab.is_visible("Tear off this page?")
  tab.click(button)
  wait_for_game()
}

test "tearing off a page asks first, and then it flies away and leaves the next story" {
  set_time_limit(5m)
  tab = open_desk()
  tab.type("Pressure", "60")
  scrub(tab, 600, 480, 700, 560, 8)
  tab.click("Next page")
  expect tab.is_visible("There are notes on it that haven't been read.")
  tab.click("Cancel")
  wait_for_cards()
  expect heading(tab) == "HOTEL MERIDIAN"

  tab.click("Next page")
  tab.click("Tear it off")
  point(tab, 790, 10)

  // The torn page has only just begun to fly.
  wait_for_game()
  draw_frame(tab)
  expect brightness(tab, 670, 500) > 170 and brightness(tab, 508, 632) < 110

  settle(tab)
  expect color(tab, -60, 590).r < 140
  expect heading(tab) == "THINGS TO DO" and ledger(tab) == [250_000_000, 0, 0, 0]
}

// Tries each way to leave the page, and declines.
fn is_asked_before_leaving(tab: BrowserTab) -> Bool {
  for button in ["Next page", "Pen"] {
    tab.click(button)
    if not tab.is_visible("Tear it off") { return false }
    tab.click("Cancel")
  }

  true
}

test "a note that the player wrote isn't torn off unasked, even before it has been shaded" {
  set_time_limit(5m)
  tab = open_desk()
  tab.click("Pen")
  scrub(tab, 100, 100, 300, 300, 3)
  tab.click("Next page")
  wait_for_cards()
  expect heading(tab) == "THE SHEET BELOW" and is_asked_before_leaving(tab)
}

test "the ghost's shading is torn off unasked, but not the player's that it's helping with" {
  set_time_limit(5m)
  tab = open_desk(with_ghost: true)
  tab.click("Next page")
  wait_for_cards()
  expect heading(tab) == "THINGS TO DO"

  scrub(tab, 600, 480, 700, 560, 2)
  tab.click("Watch")
  wait_for_cards()
  expect is_asked_before_leaving(tab)
}

test "a title, a setting and an ending aren't torn off unasked, though they'd leave no dent" {
  set_time_limit(20m)
  tab = open_desk()
  take_pen(tab)
  typing = [("Title", "THE SHED"), ("Setting", "Grandad hid it."), ("Ending", "Under the pots.")]
  for (field, text) in typing { tab.type(field, text) }
  draw(tab, [(300, 200), (300, 300)])
  wait_for_game()
  tab.click("Undo")

  for way_out in ["Pencil", "Watch", "Next page", "n"] {
    if way_out == "n" { tab.press_in(role(:tab, "Sheet 1"), "n") } else { tab.click(way_out) }
    answer(tab, "Cancel")
    expect pressed_buttons(tab) == ["Pen"] and heading(tab) == "A FRESH SHEET"
    for (field, text) in typing { expect tab.value(field) == text }
  }

  tab.click("Pencil")
  answer(tab, "Tear it off")
  expect pressed_buttons(tab) == ["Pencil"] and heading(tab) == "THINGS TO DO"
}

test "a caption alone is asked about, and agreeing gives the next story to the chosen hand" {
  set_time_limit(20m)
  (way_out, wanted) = each(("Putty", "Putty"), ("Watch", "Pencil Watch"))
  tab = open_desk()
  take_pen(tab)
  tab.type("Caption", "a key")
  tab.click(way_out)
  answer(tab, "Tear it off")
  expect pressed_buttons(tab).join(" ") == wanted and heading(tab) == "THINGS TO DO"
}

test "spaces alone are torn off unasked, and so is a title that has a note" {
  set_time_limit(20m)
  tab = open_desk()
  take_pen(tab)
  tab.type("Title", "   ")
  take_pencil(tab)
  expect heading(tab) == "THINGS TO DO"

  take_pen(tab)
  tab.type("Title", "THE SHED")
  tab.type("Note", "Dig here")
  take_pencil(tab)
  expect heading(tab) == "THE SHED" and not tab.is_visible("Tear off this page?")
}

// The test's tab always agrees, so it's on a new page afterward.
fn is_asked_at_reload(tab: BrowserTab) -> Bool {
  before = tab.browser_messages().size
  tab.reload()
  wait_for_game()
  tab.browser_messages()[before..] == ["Leave site?"]
}

test "the browser asks before a reload loses a note, or a mystery whose link has been copied" {
  set_time_limit(20m)
  tab = open_desk()
  for stage in 0..4 {
    take_pen(tab)
    tab.type("Note", "Dig here")
    if stage >= 1 { take_pencil(tab) }
    if stage >= 2 { _ = copy_link(tab) }
    if stage >= 3 {
      tab.click("Next page")
      answer(tab, "Tear it off")
    }

    expect is_asked_at_reload(tab) == (stage < 3)
  }
}

test "the browser doesn't ask on a shaded story, a shaded mystery from a link, or blank sheets" {
  set_time_limit(20m)
  tab = open_desk()
  scrub(tab, 600, 480, 700, 560, 2)
  expect not is_asked_at_reload(tab)

  take_pen(tab)
  expect not is_asked_at_reload(tab)

  take_pen(tab)
  tab.type("Note", "Dig here")
  take_pencil(tab)
  tab.visit(copy_link(tab))
  tab.click("Tear it off")
  scrub(tab, 600, 480, 700, 560, 2)
  expect heading(tab) == "THE SHEET BELOW" and not is_asked_at_reload(tab)
}

table Contents       | is_work: Bool {
  note               | true
  refused_note       | true
  caption            | true
  title              | true
  setting            | true
  ending             | true
  ink                | true
  ink_on_lower_sheet | true
  ink_after_edit     | true
  spaces             | false
  erased_typing      | false
  undone_ink         | false
  cleared_sheet      | false
  typed_with_no_gpu  | true
}

fn Contents.put_on(self, tab: BrowserTab) {
  if self is :ink | :ink_on_lower_sheet | :ink_after_edit | :undone_ink | :cleared_sheet {
    draw(tab, [(300, 200), (300, 300)])
    wait_one_frame()
  }

  match self {
    :note => tab.type("Note", "a")
    :refused_note => tab.type("Note", "é")
    :caption => tab.type("Caption", "a")
    :title => tab.type("Title", "a")
    :setting => tab.type("Setting", "a")
    :ending => tab.type("Ending", "a")
    :ink => {}
    :ink_on_lower_sheet => tab.click("Add a sheet")
    :ink_after_edit => {
      take_pencil(tab)
      tab.click("Edit")
    }
    :typed_with_no_gpu => {
      tab.lose_gpu(missing_for: 1s)
      tab.type("Title", "a")
    }
    :spaces => tab.type("Note", "  ")
    :erased_typing => for text in ["a", ""] { tab.type("Title", text) }
    :undone_ink => tab.click("Undo")
    :cleared_sheet => for button in ["Clear this sheet", "Clear it"] { tab.click(button) }
  }
}

test "the browser asks before a reload just when the sheets hold ink or typing" {
  set_time_limit(20m)
  tab = open_desk()
  for contents in Contents.all {
    take_pen(tab)
    contents.put_on(tab)
    wait_one_frame()
    expect (contents, is_asked_at_reload(tab)) == (contents, contents.is_work)
  }
}

fn type_only_a_title(title: Str) -> BrowserTab {
  tab = open_desk()
  take_pen(tab)
  tab.type("Title", title)
  tab
}

test "the question about typing alone says why, and Escape leaves the pen in hand" {
  set_time_limit(20m)
  tab = type_only_a_title("THE SHED")
  tab.click("Finger")
  wait_for_game()
  expect tab.is_visible("Tear off this page?")
  expect tab.is_visible("Your sheets have no ink or note, so what you typed will go with them.")

  tab.press("escape")
  wait_for_game()
  expect not tab.is_visible("Tear off this page?")
  expect pressed_buttons(tab) == ["Pen"] and tab.value("Title") == "THE SHED"
}

test "a link asks before it takes away typing alone" {
  set_time_limit(20m)
  tab = type_only_a_title("THE SHED")
  tab.visit(birthday_link)
  wait_for_cards()
  expect tab.is_visible("Tear off this page, and open the link?")
  expect tab.is_visible("The sheets that you wrote will go with it.")

  tab.click("Cancel")
  wait_for_game()
  expect pressed_buttons(tab) == ["Pen"] and tab.value("Title") == "THE SHED"
  expect tab.address() == "/"
}

test "typing alone that's refused has to be mended, and isn't asked about" {
  set_time_limit(20m)
  tab = type_only_a_title("A/B")
  take_pencil(tab)
  expect not tab.is_visible("Tear off this page?")
  expect pressed_buttons(tab) == ["Pen"] and tab.is_focused("Title")
  expect tab.has_text(css(".toasts"), "Mend the title before you tear off the sheets.")
}

test "Across and Down stop at the page's edge, and nobody asks before they're lost" {
  set_time_limit(20m)
  tab = open_desk()
  take_pen(tab)
  tab.type("Across", "900")
  tab.type("Down", "700")
  tab.press("tab")
  wait_for_game()
  expect [tab.value("Across"), tab.value("Down")] == ["799", "599"]

  if each(false, true) {
    expect not is_asked_at_reload(tab)
  } else {
    take_pencil(tab)
    expect heading(tab) == "THINGS TO DO" and not tab.is_visible("Tear off this page?")
  }
}

test "Watch tears off a note unasked, and Edit brings it back, with a caption that had no drawing" {
  set_time_limit(20m)
  tab = open_desk()
  take_pen(tab)
  tab.type("Note", "Dig here")
  tab.type("Caption", "a key")
  tab.click("Watch")
  wait_for_game()
  expect not tab.is_visible("Tear off this page?") and pressed_buttons(tab) == ["Pencil", "Watch"]
  expect heading(tab) == "THE SHEET BELOW" and card_rows(tab) == ["words 2, 1 page up"]

  tab.click("Edit")
  wait_for_game()
  expect pressed_buttons(tab) == ["Pen"]
  expect [tab.value("Note"), tab.value("Caption")] == ["Dig here", "a key"]
}
