import shading { vec2 }
import ../writing/typing { Field }
import ./clues { Finding }
import ./helpers { drag, draw, stroke, write_birthday, zigzag }

// Works from side to side down the page, and then looks at it.
fn Game.work(edit self, tool: Tool, pressure: Pressure, right: F32 = 795, bottom: Int = 595) {
  drag(edit self, tool, pressure, zigzag(vec2(5, 70), right, 7, (bottom - 70).ceil_div(7)))
  @move_hand(Pose { at: vec2(0, 0) })
  @examine()
}

fn Game.clues_that_are(self, finding: Finding) -> Text {
  all = @evidence.flat_map(note => note.clues)
  all.filter(clue => clue.finding == finding).map(clue => clue.text).join(" ")
}

test "nothing can be read on a new page" {
  var playing = Game.of(stories.numbered(each(0..4)), 5)
  playing.examine()
  expect playing.evidence.all(note => note.is_all(:hidden))
}

test "only the words that have been shaded are read" {
  var playing = Game()
  playing.work(:pencil, 30, right: 225, bottom: 220)
  expect playing.clues_that_are(:read) == "Meet me lighthouse,"
  expect playing.clues_that_are(:lost) == ""
}

test "patient shading reveals every note of every story, with graphite to spare" {
  set_time_limit(120s)
  var playing = Game.of(stories.numbered(each(0..4)), 9)
  for _ in 0..3 { playing.work(:pencil, 22) }
  expect playing.evidence.all(note => note.is_all(:read))
  expect playing.desk.on_pencil > desk.supply / 2
}

test "firm shading drowns the faintest note, and putty and a lighter touch bring it back" {
  set_time_limit(120s)
  var playing = Game()
  playing.work(:pencil, 58)
  expect playing.evidence[6].is_all(:hidden)

  for _ in 0..2 { playing.work(:putty, 70) }
  for _ in 0..3 { playing.work(:pencil, 22) }
  expect playing.evidence[6].is_all(:read)
}

test "the next page has the next story, and none of the last one's graphite or damage" {
  var playing = Game()
  expect playing.stake() is :nothing
  playing.work(:pencil, 100, bottom: 200)
  expect playing.stake() is :unread_notes

  playing.tear_off()
  playing.examine()
  expect playing.story.letterhead == "THINGS TO DO" and playing.desk.on_pencil == desk.supply
  expect playing.evidence.all(note => note.is_all(:hidden))
}

fn Game.height_at(self, x: Int, y: Int) -> Int { @desk.heights[y * 800 + x] }

test "what the pen writes dents the sheet below, and can be shaded up again" {
  var playing = Game()
  draw(edit playing, [vec2(100, 100), vec2(300, 100)])
  draw(edit playing, [vec2(500, 100), vec2(900, 100), vec2(700, 150)])
  expect playing.height_at(200, 100) > 195 and playing.desk.on_paper() == 0

  playing.hold(:pencil, 30)
  expect playing.draft is none and playing.height_at(200, 100) < 180

  // The pen was lifted here, and then it was off the page.
  expect playing.height_at(400, 100) > 195 and playing.height_at(600, 125) > 195

  playing.work(:pencil, 30, bottom: 200)
  expect playing.clues_that_are(:read) == "your own hand"
}

test "a sheet that's inked all over dents no line, so nothing is read or crushed" {
  var playing = Game()
  for row in 0..400 {
    draw(edit playing, [vec2(0, F32(row) * 1.5), vec2(799, F32(row) * 1.5)])
  }

  playing.hold(:pencil, 30)
  playing.examine()
  expect playing.desk.on_paper() == 0 and playing.clues_that_are(:hidden) == "your own hand"

  playing.work(:pencil, 30, bottom: 200)
  expect playing.clues_that_are(:hidden) == "your own hand"

  playing.work(:pencil, 100, bottom: 200)
  expect playing.clues_that_are(:damaged) == "your own hand" and playing.has_more_to_read()
  expect playing.stake() is :own_mystery
}

test "putting the pen down without writing goes on to the next story" {
  var playing = Game()
  playing.hold(:pen, 30)
  expect playing.evidence.is_empty()

  playing.hold(:finger, 30)
  expect playing.story.letterhead == "THINGS TO DO"
}

test "heavy pressure loses every note for good" {
  var playing = Game()
  playing.work(:pencil, 100)
  expect playing.evidence.all(note => note.is_all(:lost))
}

test "somewhat too much pressure loses the faint notes and spares the deep ones" {
  var playing = Game()
  playing.work(:pencil, 67)
  expect playing.evidence[6].is_all(:lost) and not playing.evidence[0].has_any(:lost)
}

test "a drowned note can be read in dark on white, once putty has cleaned the paper around it" {
  var playing = Game()
  playing.work(:pencil, 58)
  expect playing.evidence[5].is_all(:hidden)

  playing.work(:putty, 20)
  expect playing.evidence[5].is_all(:read)
}

test "a word that heavy taps push down with its dent whole isn't given up, and can still be read" {
  var playing = Game()
  for x in 285..345 by 16 {
    for y in 510..550 by 16 { stroke(edit playing, :pencil, 70, [vec2(F32(x), F32(y))]) }
  }

  playing.examine()
  expect playing.clues_that_are(:lost) == "" and playing.evidence[6].clues[0].finding == :damaged

  playing.work(:putty, 100, right: 360)
  for _ in 0..3 { playing.work(:pencil, 15, right: 360) }
  expect playing.evidence[6].clues[0].finding == :read
}

test "a mystery's sheets are torn off together, and patient shading reads them all" {
  set_time_limit(120s)
  var playing = Game()
  write_birthday(edit playing)
  playing.hold(:pencil, 25)
  expect playing.draft is none and playing.story.letterhead == "FOR YOU"
  expect playing.evidence.map(note => (note.kind, Int(note.sheets_above), note.clues.size))
    == [(:words, 1, 3), (:drawing, 2, 1), (:words, 3, 5)]

  for _ in 0..3 { playing.work(:pencil, 25) }
  expect playing.clues_that_are(:read) == "Not the shed a slice of cake Look in the blue teapot"
}

test "a mystery's page is the same whatever was played before it" {
  var first = Game(), later = Game()
  later.work(:pencil, 100, bottom: 100)
  for _ in 0..3 { later.tear_off() }
  write_birthday(edit first)
  write_birthday(edit later)
  first.hold(:pencil, 30)
  later.hold(:putty, 90)
  expect first.desk == later.desk and first.evidence == later.evidence
}

test "the sheets stay, and so does the pen, until what's refused has been mended" {
  var playing = Game()
  playing.hold(:pen, 30)
  playing.revise(:retype(each(Field.note, Field.title), "café"))
  drag(edit playing, :pencil, 100, [vec2(400, 300)])
  playing.tear_off()
  expect playing.page_number == 1 and playing.hand.pose.tool is :pen
  expect playing.desk.on_paper() == 0

  for field in [Field.note, Field.title] { playing.revise(:retype(field, "cafe")) }
  playing.hold(:pencil, 30)
  expect playing.clues_that_are(:hidden) == "cafe"
}

test "the pen goes back to the sheets as they were left, and finishing again gives a new page" {
  set_time_limit(120s)
  var playing = Game()
  write_birthday(edit playing)
  left = copy playing.draft
  playing.hold(:pencil, 100)
  as_made = copy playing.desk
  playing.work(:pencil, 100, right: 200)

  playing.hold(:pen, 30)
  expect playing.draft == left
  playing.hold(:pencil, 30)
  expect playing.desk == as_made

  playing.hold(:pen, 30)
  playing.revise(:retype(:note, "Not the attic"))
  playing.hold(:pencil, 30)
  expect playing.clues_that_are(:hidden) == "Not the attic a slice of cake Look in the blue teapot"
}

test "a pen that was down when its sheets were torn off draws no line from there on going back" {
  var playing = Game()
  drag(edit playing, :pen, 30, [vec2(100, 100)])
  playing.move_hand(Pose { at: vec2(100, 100) })
  drag(edit playing, :pen, 30, [vec2(500, 100)])
  expect playing.draft?.sheet().marks.map(mark => mark.is_joined) == [false, false]
}
