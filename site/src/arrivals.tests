import test_tabs { BrowserTab, css, wait }
import ./helpers {
  birthday_link, card_rows, copy_link, heading, ledger, open_desk, scrub, take_pencil,
  wait_for_cards, wait_for_game, write_birthday,
}

with test_tabs

const question = "Tear off this page, and open the link?"

fn go_to(tab: BrowserTab, address: Str) {
  tab.visit(address)
  wait_for_cards()
}

fn expect_new_birthday(tab: BrowserTab) {
  expect heading(tab) == "FOR YOU" and ledger(tab) == [250_000_000, 0, 0, 0]
  expect card_rows(tab) == ["words 3, 1 page up", "drawing 1, 2 pages up", "words 5, 3 pages up"]
  expect ["Pencil", "Watch"].map(button => tab.attribute(button, "aria-pressed") else "")
    == ["true", "false"]
  expect tab.is_visible("Copy link") and not tab.is_visible("Edit")
  for secret in ["shed", "cake", "teapot", "birthday"] { expect not tab.screen().contains(secret) }
}

test "a link opens on an untouched page, which waits, and the stories come after it" {
  set_time_limit(20m)
  tab = open_desk(with_ghost: true, address: birthday_link)
  wait(10s)
  expect_new_birthday(tab)
  expect copy_link(tab) == birthday_link and tab.address() == birthday_link

  tab.click("Next page")
  tab.click("Tear it off")
  wait_for_cards()
  expect heading(tab) == "HOTEL MERIDIAN" and tab.address() == "/"
}

test "a link takes the pad from the ghost unasked, which later leaves it there even once it's read" {
  set_time_limit(20m)
  tab = open_desk(with_ghost: true)
  for _ in 0..3 {
    tab.click("Next page")
    wait_for_game()
  }

  expect heading(tab) == "MT. WREN OBSERVATORY"
  go_to(tab, birthday_link)
  expect_new_birthday(tab)

  tab.type("Pressure", "25")
  scrub(tab, 40, 90, 330, 160, 14)
  scrub(tab, 480, 180, 720, 370, 36)
  scrub(tab, 40, 450, 560, 530, 20)
  expect tab.texts(css(".verdict")) == ["Happy birthday!"]

  // It would have torn off a story after nine seconds.
  tab.set_frame_rate(4)
  tab.click("Watch")
  wait(12s)
  expect heading(tab) == "FOR YOU"

  // It has been read, and it isn't this player's to lose.
  tab.click("Next page")
  wait(500ms)
  expect heading(tab) == "HOTEL MERIDIAN"
}

test "a link asks before it takes away shading, and then counts as the player's work" {
  set_time_limit(20m)
  tab = open_desk()
  scrub(tab, 600, 480, 700, 560, 4)
  tab.click("Putty")
  shaded = ledger(tab)
  go_to(tab, birthday_link)
  expect tab.is_visible(question)
  tab.click("Cancel")
  wait_for_cards()
  expect heading(tab) == "HOTEL MERIDIAN" and ledger(tab) == shaded and tab.address() == "/"
  expect tab.attribute("Putty", "aria-pressed") == "true"

  go_to(tab, birthday_link)
  tab.click("Tear it off")
  wait_for_cards()
  expect_new_birthday(tab)
  for button in ["Next page", "Pen"] {
    tab.click(button)
    tab.click("Cancel")
  }

  wait_for_cards()
  expect_new_birthday(tab)
}

test "a link asks before it takes away the player's sheets, finished or not" {
  set_time_limit(20m)
  tab = open_desk()
  write_birthday(tab)
  go_to(tab, birthday_link)
  expect tab.is_visible("The sheets that you wrote will go with it.")
  tab.click("Cancel")
  take_pencil(tab)
  expect tab.is_visible("Edit")

  go_to(tab, birthday_link)
  tab.click("Cancel")
  tab.click("Edit")
  wait_for_game()
  tab.type("Note", "café")
  go_to(tab, birthday_link)
  tab.click("Tear it off")
  wait_for_cards()
  expect_new_birthday(tab)
}

test "a damaged link says so, and leaves the hotel in a new tab" {
  set_time_limit(20m)
  address =
    each(birthday_link[..birthday_link.size - 10], birthday_link[..90] + "x" + birthday_link[91..])
  tab = open_desk(address: address)
  expect tab.is_visible("This link is damaged.") and heading(tab) == "HOTEL MERIDIAN"
}

test "a damaged link leaves an open page as it was, and an empty one is no link at all" {
  set_time_limit(20m)
  tab = open_desk(with_ghost: true, address: "/#")
  expect heading(tab) == "HOTEL MERIDIAN" and tab.attribute("Watch", "aria-pressed") == "true"
  expect not tab.is_visible("This link is damaged.")

  go_to(tab, birthday_link)
  scrub(tab, 600, 480, 700, 560, 4)
  shaded = ledger(tab)
  go_to(tab, "/#%E0%A4%A")
  expect tab.is_visible("This link is damaged.") and not tab.is_visible(question)
  expect heading(tab) == "FOR YOU" and ledger(tab) == shaded and tab.address() == birthday_link
}
