import ../rules/desk
import ../writing/stories
import ./helpers { drag, write_birthday, zigzag }

// Returns the seconds that it took to run out of chores.
fn finish_page(edit playing: Game) -> Int {
  var helper = Ghost(playing), seconds = 0
  while not helper.chores.is_empty() {
    helper.work(edit playing, 1)
    seconds += 1
  }

  seconds
}

test "the ghost reads every story in a few minutes, with all three tools, and crushes nothing" {
  set_time_limit(120s)
  var playing = Game.of(stories.numbered(each(0..4)), each(0, 77))
  before = playing.desk.heights
  expect 40 < finish_page(edit playing) < 200
  expect playing.evidence.all(note => note.is_all(:read))
  expect playing.desk.on_finger > 0 and playing.desk.on_putty > 0
  expect playing.desk.heights == before
}

test "the ghost rescues a page that has been shaded too firmly" {
  set_time_limit(120s)
  var playing = Game()
  drag(edit playing, :pencil, desk.safe_pressure, zigzag(vec2(250, 480), 650, 2.5, 40))
  _ = finish_page(edit playing)
  expect playing.evidence.all(note => note.is_all(:read))
}

test "the ghost tears off a page that's finished, and starts on the next" {
  set_time_limit(120s)
  var playing = Game()
  _ = finish_page(edit playing)

  var helper = Ghost(playing)
  helper.work(edit playing, 8)
  expect playing.page_number == 0

  helper.work(edit playing, 5)
  expect playing.story.letterhead == "THINGS TO DO" and playing.desk.on_paper() > 0
}

test "the ghost takes the pen away, and shades up what the player wrote" {
  var playing = Game()
  drag(edit playing, :pen, 30, [vec2(200, 200), vec2(260, 300), vec2(320, 200)])
  var helper = Ghost(playing)
  helper.work(edit playing, 8)
  playing.examine()
  expect playing.story.letterhead == "THE SHEET BELOW" and playing.evidence[0].is_all(:read)
}

test "the ghost leaves the player's page on the pad if there's a note on it that it can't read" {
  set_time_limit(120s)

  // This leaves the first note too shallow for the ghost's pressure, though not for a lighter one.
  var playing = Game()
  drag(edit playing, :pencil, 75, zigzag(vec2(30, 80), 420, 7, 20))
  _ = finish_page(edit playing)
  expect playing.evidence[0].has_any(:damaged)

  var helper = Ghost(playing)
  helper.work(edit playing, 90)
  expect playing.page_number == 0 and helper.chores.is_empty()
}

test "the ghost reads a damaged note" {
  var playing = Game()
  drag(edit playing, :pen, 30, [vec2(200, 200), vec2(260, 300), vec2(320, 200)])
  drag(edit playing, :pencil, 70, [vec2(260, 300)])
  playing.examine()
  expect playing.evidence[0].is_all(:damaged)

  _ = finish_page(edit playing)
  expect playing.evidence[0].is_all(:read)
}

test "the ghost solves a made or received mystery, and never tears it off" {
  set_time_limit(120s)
  var playing = Game()
  write_birthday(edit playing)
  var helper = Ghost(playing)
  helper.work(edit playing, 1)
  if each(false, true) and playing.mystery is some(made) { playing = Game.receiving(made) }
  _ = finish_page(edit playing)
  expect playing.evidence.size == 3 and playing.evidence.all(note => note.is_all(:read))

  helper = Ghost(playing)
  helper.work(edit playing, 60)
  expect playing.story.letterhead == "FOR YOU"
}
