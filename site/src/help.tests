import test_tabs { css, open_tab }

with test_tabs

test "the help gives advice and the keys" {
  set_time_limit(5m)
  tab = open_tab("/")
  tab.click("How it works")
  expect tab.has_text(css("dialog"), "leaves the dents white") and tab.is_visible("Press lighter")
  expect tab.has_text(css("dialog"), "A damaged word may or may not come up.")
  expect tab.has_text(css("dialog"), "Undo, or Ctrl+Z or Cmd+Z, takes back your last stroke")
  expect tab.is_visible("Undo the last stroke")
  expect tab.has_text(css("dialog"), "Copy link gives a link that opens the same page for a friend")
  tab.resize(390, 640)
  tab.click("Back to the pad")
  tab.click("How it works")
  expect tab.bounding_box(css("dialog h2")).y > 0.0
  tab.click("Back to the pad")
  expect not tab.is_visible("Press lighter")
}
