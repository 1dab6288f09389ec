// Steps for the page's tests. Their places are in the page's cells.
import test_tabs { BrowserTab, TestColor, css, open_blank_tab, wait }

const frame_time = 100ms

// The game takes the player's input at the start of a frame. Undo and the browser's question before
// a reload follow in that same frame.
pub fn wait_one_frame() { wait(frame_time) }

// It has taken the input and answered, with any new page or question, and has had a frame to spare.
pub fn wait_for_game() { wait(frame_time * 2) }

// On the same page, the words, the loupe and the ledger are only brought up to date at every second
// frame, so they may be one more behind.
pub fn wait_for_cards() { wait(frame_time * 3) }

// It covers part of the pad for 1.1 seconds, as it flies away.
pub fn wait_for_torn_page() { wait(1500ms) }

// The page looks for a lost one every two seconds.
pub fn wait_for_gpu() { wait(5s) }

// A player who asks for reduced motion gets an untouched page, with no ghost.
pub fn open_desk(with_ghost: Bool = false, address: Str = "/") -> BrowserTab {
  tab = open_blank_tab()
  tab.add_gpu()
  tab.set_reduced_motion(not with_ghost)
  tab.resize(1100, 640)
  tab.set_frame_rate(1000 / frame_time.ms())
  tab.visit(address)
  wait_for_cards()
  tab.set_gpu_drawing(false)
  tab
}

// Drawing is slow on a GPU that's made of software, so it's only turned on for a moment.
pub fn draw_frame(tab: BrowserTab) {
  tab.set_gpu_drawing(true)
  wait(frame_time * 2)
}

// Lets the tools glide to their places, and then draws.
pub fn settle(tab: BrowserTab) {
  tab.set_gpu_drawing(false)
  wait(600ms)
  draw_frame(tab)
}

pub fn is_yellow(seen: TestColor) -> Bool { seen.r > 150 and seen.g > 100 and seen.b < 80 }
pub fn is_orange(seen: TestColor) -> Bool { seen.r > 240 and seen.g < 190 and seen.b < 90 }
pub fn is_blue(seen: TestColor) -> Bool { Int(seen.b) > Int(seen.r) + 15 }

pub fn is_skin(seen: TestColor) -> Bool {
  seen.r > 150 and seen.b > 80 and Int(seen.r) > Int(seen.g) + 35
}

fn on_canvas(tab: BrowserTab, x: F64, y: F64) -> (F64, F64) {
  (page, canvas) = (tab.bounding_box(css("#page")), tab.bounding_box(css("#desk")))
  (page.x - canvas.x + x * page.width / 800.0, page.y - canvas.y + y * page.height / 600.0)
}

pub fn point(tab: BrowserTab, x: F64, y: F64) {
  (left, top) = on_canvas(tab, x, y)
  tab.point_at(css("#desk"), left, top)
}

pub fn color(tab: BrowserTab, x: F64, y: F64) -> TestColor {
  (left, top) = on_canvas(tab, x, y)
  tab.color_at(css("#desk"), left, top)
}

// `cells` is measured from the middle of the tool, and `microns` from the back of the sheet.
pub fn loupe_color(tab: BrowserTab, cells: F64, microns: F64) -> TestColor {
  box = tab.bounding_box(css("#loupe"))
  tab.color_at(
    css("#loupe"),
    box.width * (0.5 + cells / 110.0),
    box.height * (330.0 - microns) / 290.0,
  )
}

// The mean green of a few pixels in a column, which evens out the paper's grain.
pub fn brightness(tab: BrowserTab, x: F64, y: F64) -> Int {
  [-4.0, -2.0, 0.0, 2.0, 4.0].sum(offset => Int(color(tab, x, y + offset).g)) / 5
}

// Drags back and forth between two columns, on the way from one row to another.
pub fn scrub(tab: BrowserTab, left: F64, top: F64, right: F64, bottom: F64, strokes: Int) {
  tab.set_gpu_drawing(false)
  point(tab, left, top)
  tab.pointer_down()
  for k in 1..=strokes {
    point(tab, if k % 2 == 0 { left } else { right }, top + (bottom - top) * F64(k) / F64(strokes))
  }

  tab.pointer_up()
  wait_for_cards()
}

pub fn take_pen(tab: BrowserTab) {
  tab.click("Pen")
  wait_for_game()
}

pub fn type_note(tab: BrowserTab, note: Str, x: Int, y: Int) {
  tab.type("Across", "{x}")
  tab.type("Down", "{y}")
  tab.type("Note", note)
}

pub fn draw(tab: BrowserTab, corners: [(F64, F64)]) {
  for k, (x, y) in corners {
    point(tab, x, y)
    if k == 0 { tab.pointer_down() }
  }

  tab.pointer_up()
}

// The link that was once given for the mystery that `write_birthday` makes.
pub const birthday_link = "/#92YrCYRsLcVB0ciX8EdGT1IgWU9VT0hhcHB5IGJpcnRoZGF5IUCjBUYvp52LrfiydvNAV0xvb2sgaW4gdGhlIGJsdWUgdGVhcG90GDwZ9AFATOjLFPnOFLGgI-nLFEAYPBjcT2Egc2xpY2Ugb2YgY2FrZUBMTm90IHRoZSBzaGVkGDwYjEA1"

// The third of its four sheets is empty, and the pen is still in hand.
pub fn write_birthday(tab: BrowserTab) {
  take_pen(tab)
  type_note(tab, "Look in the blue teapot", 60, 500)
  tab.click("Add a sheet")
  draw(tab, [(500, 200), (700, 200), (600, 350), (500, 200)])
  tab.type("Caption", "a slice of cake")
  for _ in 0..2 { tab.click("Add a sheet") }
  type_note(tab, "Not the shed", 60, 140)
  tab.type("Title", "FOR YOU")
  tab.type("Ending", "Happy birthday!")
}

pub fn take_pencil(tab: BrowserTab) {
  tab.click("Pencil")
  wait_for_game()
}

// The link, from its path on.
pub fn copy_link(tab: BrowserTab) -> Text {
  tab.click("Copy link")
  expect tab.is_visible("Copied.")
  (_, code) = (tab.copied() else panic("nothing was copied")).cut('#')
  "/#{code else panic("the link has no #")}"
}

pub fn heading(tab: BrowserTab) -> Text {
  [only] = tab.texts(css(".case h2")) else panic("the card should have one heading")
  only
}

// Each row of the card, as its kind, its number of blanks and how far up it was.
pub fn card_rows(tab: BrowserTab) -> List<Text> {
  var found = List<Text>()
  for k, place in tab.texts(css(".case li small")) {
    row = ".case li:nth-child({k + 1})"
    kind = tab.attribute(css(row), "class") else ""
    found.push("{kind} {tab.count(css("{row} .blank"))}, {place}")
  }

  found
}

// The units of graphite that the ledger shows on the pencil, the paper, the finger and the putty.
pub fn ledger(tab: BrowserTab) -> List<Int> {
  tab.texts(css(".ledger dd"))
    .map(text => text.replace(",", "").to_int() else panic("not a number"))
}
