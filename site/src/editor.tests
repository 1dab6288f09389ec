import random
import test_tabs { BrowserTab, TestColor, css, role }
import ./helpers {
  card_rows, color, draw, heading, is_blue, open_desk, scrub, settle, take_pen, take_pencil,
  type_note, wait_for_game, wait_for_gpu, wait_for_torn_page, wait_one_frame, write_birthday,
}

with test_tabs

const flowerpot = "The key is under the third flowerpot from the door"

fn refusals(tab: BrowserTab) -> List<Text> {
  tab.texts(css(".refusal")).filter(text => not text.is_empty())
}

test "a mystery is written on several sheets, read on the page below, and edited again" {
  set_time_limit(20m)
  tab = open_desk()
  write_birthday(tab)
  take_pencil(tab)
  expect heading(tab) == "FOR YOU"
  expect card_rows(tab) == ["words 3, 1 page up", "drawing 1, 2 pages up", "words 5, 3 pages up"]
  expect tab.texts(css(".verdict")) == ["0 of 3 recovered."]

  tab.type("Pressure", "25")
  scrub(tab, 40, 90, 330, 160, 14)
  scrub(tab, 480, 180, 720, 370, 36)
  scrub(tab, 40, 450, 560, 530, 20)
  expect tab.texts(css(".verdict")) == ["Happy birthday!"]

  // It has all been read, but the sheets would go with it.
  for button in ["Next page", "Pen"] {
    tab.click(button)
    expect tab.is_visible("The sheets that you wrote will go with it.")
    tab.click("Cancel")
  }

  tab.click("Edit")
  wait_for_game()
  expect tab.count(role(:tab)) == 4 and tab.attribute("Pen", "aria-pressed") == "true"
  expect ["Note", "Down", "Title"].map(field => tab.value(field))
    == ["Not the shed", "140", "FOR YOU"]
  tab.click(role(:tab, "Sheet 2"))
  expect tab.value("Note") == "" and tab.value("Caption") == "a slice of cake"

  tab.click("Clear this sheet")
  tab.click("Clear it")
  take_pencil(tab)
  expect card_rows(tab) == ["words 3, 1 page up", "words 5, 2 pages up"]
}

test "what's refused is kept with its reason, and the sheets stay until it's mended" {
  set_time_limit(20m)
  tab = open_desk()
  take_pen(tab)
  type_note(tab, flowerpot, 60, 590)
  expect refusals(tab) == ["That won't fit on the page. Move it, or shorten it."]
  type_note(tab, "this / that", 60, 300)
  expect refusals(tab) == ["The handwriting has no \"/\"."]

  tab.type("Note", "café")
  for way_out in ["Pencil", "Watch", "Next page"] {
    tab.click("Add a sheet")
    tab.click(way_out)
    wait_for_game()
    expect tab.attribute("Pen", "aria-pressed") == "true" and tab.is_focused("Note")
    expect tab.value("Note") == "café" and refusals(tab) == ["The handwriting has no \"é\"."]
  }

  // The key that was refused isn't typed into the note.
  tab.press_in(css("#desk"), "1")
  expect tab.value("Note") == "café" and tab.has_text(css(".toasts"), "Mend the note")

  tab.type("Note", flowerpot)
  take_pencil(tab)
  expect card_rows(tab) == ["words 10, 1 page up"]
}

test "typing sets off no shortcut, and there's no sixth sheet" {
  set_time_limit(20m)
  tab = open_desk()
  take_pen(tab)
  for field in ["Note", "Caption", "Title", "Setting", "Ending"] { tab.type(field, "It’s 1 now") }
  tab.type("Across", "123")
  wait_for_game()
  expect tab.attribute("Pen", "aria-pressed") == "true" and refusals(tab).is_empty()

  for _ in 0..4 { tab.click("Add a sheet") }
  expect tab.count(role(:tab)) == 5 and tab.is_disabled("Add a sheet") and tab.is_focused("Note")

  take_pencil(tab)
  scrub(tab, 100, 70, 360, 135, 14)
  expect tab.texts(css(".read")) == ["It's", "1", "now"] and heading(tab) == "It's 1 now"
}

test "one line gives the sheet below, and empty sheets give the next story" {
  set_time_limit(20m)
  tab = open_desk()
  take_pen(tab)
  tab.click("Add a sheet")
  take_pencil(tab)
  expect heading(tab) == "THINGS TO DO" and not tab.is_visible("Edit")

  take_pen(tab)
  draw(tab, [(300, 200), (300, 240)])
  take_pencil(tab)
  expect heading(tab) == "THE SHEET BELOW" and card_rows(tab) == ["drawing 1, 1 page up"]
  scrub(tab, 260, 190, 340, 250, 12)
  expect tab.texts(css(".read")) == ["your own hand"]
}

test "what's typed while the GPU is lost isn't lost with it" {
  set_time_limit(20m)
  tab = open_desk()
  take_pen(tab)
  tab.lose_gpu(missing_for: 1s)
  tab.type("Note", "Still here")
  wait_for_gpu()
  take_pencil(tab)
  expect card_rows(tab) == ["words 2, 1 page up"]
}

// The darkest pixel of a short row, which crosses an upright line if there's one near that place.
fn darkest(tab: BrowserTab, x: F64, y: F64) -> TestColor {
  List.filled_by(14, k => color(tab, x - 7 + F64(k), y)).min_by(seen => seen.r)
    else panic("no pixels")
}

// The ink is drawn on the sheet just once, so the GPU has to be drawing then.
fn watch(tab: BrowserTab, steps: fn()) {
  tab.set_gpu_drawing(true)
  steps()
  wait_one_frame()
}

test "a note shows in ink as it's typed, the other sheets show faintly, and finishing leaves none" {
  set_time_limit(20m)
  tab = open_desk()
  take_pen(tab)
  type_note(tab, "", 100, 300)
  draw(tab, [(300, 200), (300, 400)])
  wait_for_torn_page()
  watch(tab, () => tab.type("Note", "L"))
  expect is_blue(darkest(tab, 103, 283)) and is_blue(darkest(tab, 300, 283))

  bare = darkest(tab, 200, 283).r
  watch(tab, () => tab.click("Add a sheet"))
  expect 150 < darkest(tab, 103, 283).r < bare - 12 and 150 < darkest(tab, 300, 283).r < bare - 12

  tab.set_gpu_drawing(false)
  tab.click(role(:tab, "Sheet 1"))
  watch(tab, () => tab.type("Note", "Lé"))
  refused = darkest(tab, 103, 283)
  expect refused.r > refused.b + 40 and refused.b < 150 and is_blue(darkest(tab, 300, 283))

  tab.set_gpu_drawing(false)
  tab.type("Note", "L")
  watch(tab, () => tab.click("Pencil"))
  settle(tab)
  expect darkest(tab, 103, 283).r > bare - 12 and darkest(tab, 300, 283).r > bare - 12
}

test "on a phone the fields fit, and a finger can place the note without drawing" {
  set_time_limit(20m)
  tab = open_desk()
  tab.resize(320, 640)
  take_pen(tab)
  for _ in 0..4 { tab.click("Add a sheet") }
  expect not tab.overflows_horizontally(css("aside, .case"))

  tab.click("Place the note")
  page = tab.bounding_box(css("#page"))
  tab.finger_down(css("#desk"), page.x + 20.0, page.y + 20.0)
  tab.finger_move(css("#desk"), page.x + page.width / 4.0, page.y + page.height / 2.0)
  tab.finger_up()
  expect [tab.value("Across"), tab.value("Down")] == ["200", "300"]
  expect (tab.bounding_box(css(".caret")).x - page.x - page.width / 4.0).abs() < 1.0
  expect tab.attribute("Place the note", "aria-pressed") == "false"

  tab.type("Note", "Here")
  take_pencil(tab)
  expect card_rows(tab) == ["words 1, 1 page up"]
}

test "the keyboard alone can make a mystery, copy its link and go back to its sheets" {
  set_time_limit(20m)
  tab = open_desk()
  for key in ["tab", "4"] { tab.press(key) }
  wait_for_game()
  for _ in 0..3 { tab.press("shift+right") }
  tab.press_in("Add a sheet", "enter")
  for key in ["n", "o", "w", "enter", "tab", "up", "tab", "down"] { tab.press(key) }
  tab.press_in(role(:tab, "Sheet 2"), "left")
  expect tab.value("Note") == "" and tab.is_focused(role(:tab, "Sheet 1"))

  for key in ["right", "1"] { tab.press(key) }
  wait_for_game()
  expect card_rows(tab) == ["words 1, 1 page up", "drawing 1, 2 pages up"]
  tab.press_in("Copy link", "enter")
  expect tab.is_visible("Copied.")

  tab.press_in("Edit", "enter")
  wait_for_game()
  expect ["Note", "Across", "Down"].map(field => tab.value(field)) == ["now", "61", "219"]
  expect tab.is_focused(css("#desk"))
}

fn type_keys(tab: BrowserTab, field: Str, text: Str) {
  tab.click(field)
  for letter in text.chars {
    tab.press(if letter == ' ' { "space" } else { "{letter}" })
  }
}

test "undoing and redoing typing brings in nothing from another sheet" {
  set_time_limit(20m)
  field = each("Note", "Caption")
  tab = open_desk()
  take_pen(tab)
  type_keys(tab, field, "Dig here")
  tab.press("ctrl+z")
  expect tab.value(field) != "Dig here"
  tab.press("ctrl+shift+z")
  expect tab.value(field) == "Dig here"

  tab.click("Add a sheet")
  type_keys(tab, field, "Not the shed")
  tab.click(role(:tab, "Sheet 1"))
  tab.click(field)
  for keys in ["end", "ctrl+z", "ctrl+z", "ctrl+shift+z"] { tab.press(keys) }
  expect "Dig here".starts_with(tab.value(field))
  tab.click(role(:tab, "Sheet 2"))
  expect tab.value(field) == "Not the shed"
}

// With no GPU, the game hears of the pencil and the pen together, so the fields never go away.
type Move = add_sheet | other_sheet | edit_again | new_mystery | new_mystery_with_no_gpu

fn Move.make(self, tab: BrowserTab) {
  match self {
    :add_sheet => tab.click("Add a sheet")
    :other_sheet => tab.press_in(css("[role=tab][aria-selected=true]"), "left")
    :edit_again => {
      take_pencil(tab)
      tab.click("Edit")
    }
    :new_mystery | :new_mystery_with_no_gpu => {
      if self is :new_mystery { take_pencil(tab) } else { tab.lose_gpu(missing_for: 1s) }
      if self is :new_mystery_with_no_gpu { tab.click("Pencil") }
      for button in ["Pen", "Tear it off"] { tab.click(button) }
      if self is :new_mystery_with_no_gpu { wait_for_gpu() }
    }
  }

  wait_for_game()
}

// Each sheet of each mystery is given a letter of its own, and so is each title.
fn own_letter(tab: BrowserTab, field: Str, mystery: Int) -> Text {
  showing = tab.texts(css("[role=tab][aria-selected=true]"))[0]
  sheet = if field == "Title" { 0 } else { Int(showing[showing.size - 1] - '0') }
  "{Char(u8(Int('a') + mystery * 4 + sheet))}"
}

test "however typing is undone and redone, a field holds only what was typed for it" {
  set_time_limit(20m)
  tab = open_desk()
  take_pen(tab)
  var chance = random.new(1), fields = ["Note", "Caption", "Title"], mystery = 0
  for _ in 0..2 {
    for move in Move.all {
      chance.shuffle(edit fields)
      for field in fields {
        type_keys(tab, field, own_letter(tab, field, mystery).repeat(2))
      }

      move.make(tab)
      if move is :new_mystery | :new_mystery_with_no_gpu { mystery += 1 }

      tab.click(fields[0])
      for keys in ["ctrl+z", "ctrl+shift+z"] {
        for _ in 0..3 + chance.below(4) { tab.press(keys) }
        for field in fields {
          expect (move, tab.value(field).replace(own_letter(tab, field, mystery), "")) == (move, "")
        }
      }
    }
  }
}
