import test_tabs { css }
import ./helpers {
  card_rows, copy_link, draw, open_desk, scrub, take_pen, take_pencil, type_note, wait_for_game,
  write_birthday,
}

with test_tabs

test "a mystery's link is the same after shading, and differs after an edit" {
  set_time_limit(20m)
  tab = open_desk()
  expect not tab.is_visible("Copy link")
  write_birthday(tab)
  take_pencil(tab)
  first = copy_link(tab)

  tab.type("Pressure", "100")
  scrub(tab, 40, 460, 560, 520, 10)
  expect tab.texts(css(".verdict")) == ["0 of 3 recovered. 1 crushed for good."]
  expect copy_link(tab) == first and not first.contains("teapot")

  tab.click("Edit")
  wait_for_game()
  tab.type("Note", tab.value("Note").replace("shed", "attic"))
  take_pencil(tab)
  expect tab.texts(css(".verdict")) == ["0 of 3 recovered."] and not tab.is_visible("Copied.")
  expect copy_link(tab) != first

  // Nothing is saved, and the address is left alone.
  expect tab.stored_keys(:local).is_empty() and tab.stored_keys(:session).is_empty()
  expect tab.address() == "/"
}

test "a mystery with no link says why, and can still be played and edited" {
  set_time_limit(20m)
  tab = open_desk()
  take_pen(tab)
  type_note(tab, "Dig up it", 60, 300)
  tab.click("Add a sheet")
  draw(tab, List.filled_by(40, k => (F64(125 + k % 2 * 70), F64(260 + k * 2))))
  take_pencil(tab)
  expect not tab.is_visible("Copy link")
  expect tab.is_visible(
    "There's no link, since word 2 of the note 2 pages up leaves the card no line to judge."
  )

  scrub(tab, 40, 250, 120, 330, 16)
  expect tab.texts(css(".read")).has("Dig")

  tab.click("Edit")
  wait_for_game()
  tab.click("Clear this sheet")
  tab.click("Clear it")
  take_pencil(tab)
  expect card_rows(tab) == ["words 3, 1 page up"] and tab.is_visible("Copy link")
}
