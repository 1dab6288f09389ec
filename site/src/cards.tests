import test_tabs { css, role }
import ./helpers { color, is_orange, ledger, loupe_color, open_desk, point, scrub, settle }

with test_tabs

test "the card copies down the words that come up, and marks those that are crushed" {
  set_time_limit(5m)
  tab = open_desk()
  expect tab.texts(css(".verdict")) == ["0 of 7 recovered."] and tab.count(css(".read")) == 0
  expect tab.texts(css(".case small"))[..3] == ["1 page up", "1 page up", "2 pages up"]

  scrub(tab, 40, 255, 310, 360, 20)
  expect tab.texts(css(".read")) == ["ferry", "6:40", "two", "tickets"]
  expect tab.texts(css(".verdict")) == ["1 of 7 recovered."] and tab.count(css(".lost")) == 0

  tab.type("Pressure", "95")
  scrub(tab, 270, 505, 340, 545, 6)
  expect tab.count(css(".lost")) == 1
  expect tab.texts(css(".verdict")) == ["1 of 7 recovered. 1 crushed for good."]
}

test "the card marks damaged words, which can be told from unread and crushed ones by ear too" {
  set_time_limit(5m)
  tab = open_desk()
  blanks = tab.count(role(:img, "unread"))
  tab.type("Pressure", "70")
  scrub(tab, 435, 402, 750, 382, 1)
  expect tab.count(css(".case li:nth-child(5) .damaged")) == 3
  expect tab.count(role(:img, "damaged")) == 3 and tab.count(role(:img, "unread")) == blanks - 3
  expect tab.texts(css(".verdict")) == ["0 of 7 recovered. 1 damaged."]

  tab.type("Pressure", "100")
  scrub(tab, 435, 402, 750, 382, 1)
  expect tab.count(role(:img, "crushed")) == 3 and tab.count(css(".damaged")) == 0
}

test "the ledger follows the graphite from the pencil to the paper, the finger and the putty" {
  set_time_limit(5m)
  tab = open_desk()
  expect ledger(tab) == [250_000_000, 0, 0, 0]

  scrub(tab, 100, 400, 300, 420, 4)
  shaded = ledger(tab)
  expect shaded[1] > 0 and shaded == [250_000_000 - shaded[1], shaded[1], 0, 0]

  bar = tab.bounding_box(css(".shares"))
  expected_width = bar.width * F64(shaded[0]) / 250_000_000.0
  expect (tab.bounding_box(css(".shares .on-pencil")).width - expected_width).abs() < 0.1

  tab.click("Finger")
  scrub(tab, 100, 400, 300, 420, 2)
  smudged = ledger(tab)
  expect smudged[2] > 0 and smudged == [shaded[0], shaded[1] - smudged[2], smudged[2], 0]

  tab.press("3")
  scrub(tab, 100, 400, 300, 420, 2)
  lifted = ledger(tab)
  expect lifted[3] > 0 and lifted == [shaded[0], smudged[1] - lifted[3], smudged[2], lifted[3]]
}

test "the loupe shows the tip sinking into the paper, and the hollow that crushing leaves" {
  set_time_limit(5m)
  tab = open_desk()
  tab.type("Pressure", "55")
  point(tab, 740, 330)
  settle(tab)
  expect loupe_color(tab, 0, 300).g < 80 and loupe_color(tab, 0, 248).g > 110
  expect loupe_color(tab, 0, 190).b > 170

  tab.pointer_down()
  settle(tab)
  expect loupe_color(tab, 0, 248).g < 80 and is_orange(loupe_color(tab, 0, 190))
  expect loupe_color(tab, 30, 190).b > 170 and loupe_color(tab, 0, 140).b > 150

  tab.pointer_up()
  tab.type("Pressure", "100")
  scrub(tab, 710, 330, 740, 330, 3)
  settle(tab)
  expect loupe_color(tab, -10, 150).r < 170 and loupe_color(tab, 40, 150).r > 190
}

test "the loupe shows graphite as a black layer on the fibers" {
  set_time_limit(5m)
  tab = open_desk()
  point(tab, 700, 330)
  settle(tab)
  expect loupe_color(tab, 40, 234).g > 110

  tab.type("Pressure", "60")
  scrub(tab, 780, 325, 700, 335, 5)
  settle(tab)
  expect loupe_color(tab, 40, 234).g < 40 and loupe_color(tab, -45, 234).g > 110
}

test "the pencil wears down, and turning it gives a sharp edge" {
  set_time_limit(5m)
  tab = open_desk()
  expect tab.texts(css(".loupe small")) == ["The pencil is wearing down"]

  tab.type("Pressure", "60")
  scrub(tab, 50, 300, 750, 400, 4)
  expect tab.texts(css(".loupe small")) == ["The pencil is worn flat"]

  // This place is just beside the pencil's axis, so only a blunt point covers it.
  point(tab, 400, 100)
  settle(tab)
  expect color(tab, 404.5, 99.5).g < 110

  tab.click("Turn the pencil")
  settle(tab)
  expect tab.texts(css(".loupe small")) == ["The pencil is sharp"]
  expect color(tab, 404.5, 99.5).g > 150
}
