import test_tabs { BrowserTab, css, wait }
import ./helpers { heading, ledger, open_desk, scrub, wait_for_cards }

with test_tabs

test "keys and the wheel change the pressure, which is called crushing once it would crush" {
  set_time_limit(5m)
  tab = open_desk()
  expect tab.texts(css("output")) == ["Light"]
  for _ in 0..6 { tab.press("]") }
  expect tab.value("Pressure") == "60" and tab.texts(css("output")) == ["Firm"]

  tab.scroll_by(css("#desk"), 0.0, -25.0)
  expect tab.value("Pressure") == "61" and tab.texts(css("output")) == ["Crushing"]

  for _ in 0..14 { tab.press("[") }
  expect tab.value("Pressure") == "0" and tab.texts(css("output")) == ["Feather"]
}

// What the slider shows as each of these is picked up.
fn settings(tab: BrowserTab) -> List<Text> {
  ["Pencil", "Finger", "Putty"].map(tool => {
    tab.click(tool)
    tab.value("Pressure")
  })
}

test "each tool keeps its own pressure from page to page, and only the pencil's is ever red" {
  set_time_limit(5m)
  tab = open_desk()
  tab.click("Putty")
  tab.type("Pressure", "75")
  expect tab.texts(css("output")) == ["Hard"] and tab.count(css(".crushing")) == 0
  expect tab.attribute(css(".pressure"), "style") == "--safe: 100%;"

  tab.click("Pencil")
  expect tab.value("Pressure") == "30"
  expect tab.attribute(css(".pressure"), "style") == "--safe: 60%;"
  scrub(tab, 435, 402, 750, 382, 1)
  expect ledger(tab)[1] > 0 and tab.texts(css(".verdict")) == ["0 of 7 recovered."]

  tab.type("Pressure", "15")
  tab.click("Next page")
  tab.click("Tear it off")
  wait_for_cards()
  expect heading(tab) == "THINGS TO DO" and settings(tab) == ["15", "30", "75"]

  tab.click("Finger")
  for _ in 0..6 { tab.press("]") }
  expect tab.texts(css("output")) == ["Firm"]
  tab.scroll_by(css("#desk"), 0.0, -25.0)
  expect tab.texts(css("output")) == ["Hard"]

  tab.click("Pen")
  expect tab.value("Pressure") == "30"
  tab.type("Pressure", "90")
  expect tab.texts(css("output")) == ["Hard"] and settings(tab) == ["15", "61", "75"]
}

test "the ghost sets the pressure of the tool that it holds, and of no other" {
  set_time_limit(5m)
  tab = open_desk()
  tab.type("Pressure", "90")
  expect tab.count(css(".crushing")) == 1
  tab.click("Putty")
  tab.type("Pressure", "75")
  tab.click("Watch")
  wait(500ms)
  expect settings(tab) == ["35", "30", "75"]
}
