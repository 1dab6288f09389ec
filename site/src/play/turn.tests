import shading { Vec2, vec2 }
import ../rules/grid { Spot }
import ../writing/ink { Mark }
import ../writing/mystery { Manuscript, Mystery, Sheet }
import ../writing/typing { Field }
import ./helpers { drag, draw, type_note, zigzag }
import ./stakes { Stake }

fn stroke(tool: Tool, pressure: Pressure, y: F32) -> List<Input> {
  [
    :move(Pose { tool, pressure, at: vec2(100, y), is_down: true }),
    :move(Pose { tool, pressure, at: vec2(200, y), is_down: true }),
    :move(Pose { tool, pressure, at: vec2(200, y) }),
  ]
}

fn lowering(now: Game, before: Game, x: Int, y: Int) -> Int {
  Int(before.desk.heights[y * 800 + x]) - Int(now.desk.heights[y * 800 + x])
}

test "each stroke in a frame keeps its own pressure, whatever the last one's was" {
  before = Game()
  var playing = Game(), helper: Ghost? = none
  inputs = stroke(:pencil, 60, 400) + stroke(:pencil, 100, 450)
  _ = Turn { inputs, pressure: each(0, 100), seconds: 0.1 }.play(edit playing, edit helper)
  expect playing.desk.coats[400 * 800 + 150] > 0 and lowering(playing, before, 150, 400) == 0
  expect lowering(playing, before, 150, 450) > 50
}

test "a hard rub just before the ghost takes over isn't made with the ghost's pencil" {
  var playing = Game(), helper: Ghost? = none
  _ = Turn { inputs: stroke(:finger, 100, 400), is_watching: true, seconds: 0.1 }.play(
    edit playing,
    edit helper,
  )
  expect helper is not none and playing.hand.pose.tool is :pencil
  expect playing.desk.on_paper() == 0 and playing.desk.heights == Game().desk.heights
}

test "a line of ink just before the ghost takes over dents the sheet that it shades" {
  var playing = Game(), helper: Ghost? = none
  _ = Turn { inputs: stroke(:pen, 30, 400), is_watching: true, seconds: 0.1 }.play(
    edit playing,
    edit helper,
  )
  expect playing.story.letterhead == "THE SHEET BELOW"
    and playing.desk.heights[400 * 800 + 150] < 180
}

test "the player's first press draws no line from where the ghost was" {
  var playing = Game(), helper: Ghost? = none
  _ = Turn { is_watching: true, seconds: 2 }.play(edit playing, edit helper)
  expect playing.hand.pose.is_down

  before = playing.desk.on_paper()
  inputs = stroke(:pencil, 30, 550)[..1].map(input => input)
  _ = Turn { inputs, is_held_down: true, seconds: 0.1 }.play(edit playing, edit helper)
  expect helper is none and playing.hand.pose.is_down
  expect 0 < playing.desk.on_paper() - before < 10_000
}

test "a player who takes the pencil while the ghost is erasing crushes nothing" {
  set_time_limit(120s)
  var playing = Game(), helper: Ghost? = none
  drowning = List.filled_by(30, k => F32(130 + k * 2)).flat_map(y => stroke(:pencil, 60, y + 360))
  _ = Turn { inputs: drowning, seconds: 0.1 }.play(edit playing, edit helper)

  // The first putty turns a drawing dark on white, and the second mends the drowned one.
  for tool in [Tool.putty, Tool.pencil, Tool.putty] {
    while playing.hand.pose.tool != tool {
      _ = Turn { is_watching: true, seconds: 0.25 }.play(edit playing, edit helper)
    }
  }

  // The ghost's pressure is safe even for a pencil.
  pressure = playing.hand.pose.pressure
  _ = Turn { inputs: stroke(:pencil, pressure, 520), pressure, seconds: 0.1 }.play(
    edit playing,
    edit helper,
  )
  expect playing.page_number == 0 and lowering(playing, Game(), 150, 520) == 0
}

test "a step starts from the nearest place on the page, stops at its edge, and ends lifted" {
  var playing = Game(), helper: Ghost? = none
  step = Input.step(Pose { at: vec2(0, 10), is_down: true })
  _ = Turn { inputs: [:move(Pose { at: vec2(-300, 585) }), step, step], seconds: 0.1 }.play(
    edit playing,
    edit helper,
  )
  expect playing.hand.pose.at == vec2(0, 599) and not playing.hand.pose.is_down
  expect playing.desk.coats[592 * 800..593 * 800].any(coat => coat > 0)
  expect playing.desk.coats[..570 * 800].all(coat => coat == 0)
}

test "pressing harder in one place shades and then crushes, and nothing else there does" {
  new = Game()
  var playing = Game(), helper: Ghost? = none
  held = Turn { is_held_down: true, seconds: 0.1 }
  landing = Input.move(Pose { at: vec2(400, 60), is_down: true })
  _ = Turn { ..held, inputs: [landing] }.play(edit playing, edit helper)
  landed = playing.desk.on_paper()

  _ = Turn { ..held, pressure: 60 }.play(edit playing, edit helper)
  expect playing.desk.on_paper() > landed and playing.desk.heights == new.desk.heights

  _ = Turn { ..held, pressure: 100 }.play(edit playing, edit helper)
  expect lowering(playing, new, 400, 60) > 0

  crushed = copy playing.desk
  for pressure in [40, 100, 100] {
    _ = Turn { ..held, pressure }.play(edit playing, edit helper)
  }

  expect playing.desk == crushed

  _ = Turn { inputs: [:move(Pose { at: vec2(500, 60) })], seconds: 0.1 }.play(
    edit playing,
    edit helper,
  )
  _ = Turn { pressure: 100, seconds: 0.1 }.play(edit playing, edit helper)
  expect playing.desk == crushed
}

test "a press that comes while the ghost has the pencil on the paper crushes nothing" {
  var playing = Game(), helper: Ghost? = none
  _ = Turn { is_watching: true, seconds: 2 }.play(edit playing, edit helper)
  expect playing.hand.pose.is_down

  pressing = Turn {
    inputs: [:press(:pencil, 100)],
    pressure: 100,
    is_held_down: true,
    seconds: 0.1,
  }

  _ = pressing.play(edit playing, edit helper)
  expect helper is none and playing.desk.heights == Game().desk.heights
}

fn hello() -> Mystery {
  Manuscript { sheets: [Sheet { note: "Hello", start: Spot { x: 60, y: 300 } }] }
}

// What each of these holds would be lost with the page.
table Work       | stake: Stake {
  shading        | :unread_notes
  draft          | :sheets
  unread_mystery | :own_mystery
  read_mystery   | :own_mystery
  received       | :unread_notes
}

fn game_with(work: Work) -> Game {
  if work is :received { return Game.receiving(hello()) }

  var playing = Game()
  if work is not :shading {
    playing.hold(:pen, 30)
    type_note(edit playing, "Hi", 120, 400)
  }

  if work is :unread_mystery { playing.hold(:pencil, 30) }
  if work is :shading | :read_mystery {
    drag(edit playing, :pencil, 30, zigzag(vec2(200, 350), 100, 4, 18))
  }

  playing.lift_hand()
  playing.examine()
  playing
}

test "leaving the player's work or their sheets waits until they've agreed, even once it's read" {
  (work, to) =
    (each(Work.all), each(Departure.next_page, Departure.fresh_sheets, Departure.received(hello())))
  var playing = game_with(work), helper: Ghost? = none
  expect playing.stake() == work.stake
  expect playing.evidence.any(note => note.has_more_to_read())
    == (work is not :draft | :read_mystery)

  before = copy playing
  unasked = Turn {
    inputs: [:leave(to, is_agreed: false)],
    tool: before.hand.pose.tool,
    seconds: 0.1,
  }

  expect unasked.play(edit playing, edit helper) == to and playing == before

  agreed = Turn { ..unasked, inputs: [:leave(to, is_agreed: true)] }
  expect agreed.play(edit playing, edit helper) is none and playing.page_number > before.page_number
}

test "the pen isn't taken up unasked from a page that the player is shading" {
  var playing = game_with(:shading), helper: Ghost? = none
  _ = Turn { inputs: stroke(:pen, 30, 100), tool: :pen, seconds: 0.1 }.play(
    edit playing,
    edit helper,
  )
  expect playing.page_number == 0 and playing.hand.pose.tool is :pencil
}

test "starting afresh puts the pen in hand, over one empty sheet" {
  var playing = game_with(:read_mystery), helper: Ghost? = Ghost(playing)
  starting = Turn { inputs: [:leave(:fresh_sheets, is_agreed: true)], tool: :pen, seconds: 0.1 }
  page_number = playing.page_number
  _ = starting.play(edit playing, edit helper)
  expect playing.page_number == page_number + 1 and playing.stake() is :nothing
}

table Typing | text: Str {
  nothing    | ""
  spaces     | "   "
  wide_space | "\u{3000}"
  word       | " key"
}

type Writing = typed(Field, Typing) | line | undone_line | add_sheet | first_sheet

fn Writing.write(self, edit playing: Game) {
  match self {
    :typed(field, typing) => playing.revise(:retype(field, typing.text))
    :line | :undone_line => draw(edit playing, [vec2(100, 100), vec2(120, 100)])
    :add_sheet => playing.revise(:add_sheet)
    :first_sheet => playing.revise(:show(0))
  }

  if self is :undone_line { playing.undo() }
}

// Each of the ways to leave the sheets, without having been asked.
type WayOut = tool | stroke | arrow | watch | next_page | link

fn WayOut.turn(self) -> Turn {
  with_pen = Turn { tool: :pen, seconds: 0.1 }
  match self {
    :tool => Turn { ..with_pen, tool: :putty }
    :stroke => Turn { ..with_pen, inputs: stroke(:pencil, 30, 400), tool: :pencil }
    :arrow => Turn { ..with_pen, inputs: [:step(Pose { at: vec2(10, 0) })], tool: :pencil }
    :watch => Turn { ..with_pen, inputs: [:start_watching], is_watching: true }
    :next_page => Turn { ..with_pen, inputs: [:leave(:next_page, false)], tool: :pencil }
    :link => Turn { ..with_pen, inputs: [:leave(:received(hello()), false)], tool: :pencil }
  }
}

test "however the sheets are left, what's on them is kept, and only blank ones go unasked" (
  steps: [Writing; 4],
  way_out: WayOut,
) {
  set_time_limit(120s)
  var playing = Game(), helper: Ghost? = none
  playing.hold(:pen, 30)
  for step in steps { step.write(edit playing) }
  written = (copy playing.draft else panic("the pen is in hand")).manuscript
  has_dents = written.sheets.any(sheet => sheet.note == " key" or not sheet.marks.is_empty())
  has_words = [written.title, written.setting, written.ending].has(" key")
    or written.sheets.any(sheet => sheet.caption == " key")

  is_asked = way_out.turn().play(edit playing, edit helper) is not none
  if has_dents {
    expect playing.torn_sheets?.manuscript == written
    expect is_asked == (way_out is :next_page | :link)
  } else if has_words {
    expect playing.draft?.manuscript == written and playing.hand.pose.tool is :pen and is_asked
  } else {
    expect playing.draft is none and not is_asked
  }
}

fn game_after(inputs: List<Input>) -> Game {
  var playing = Game(), helper: Ghost? = none
  _ = Turn { inputs, seconds: 0.1 }.play(edit playing, edit helper)
  playing
}

test "each arrow with Shift is one stroke, and one without is none" {
  shifted = Input.step(Pose { at: vec2(10, 0), is_down: true })
  twice = game_after([shifted, shifted])
  undone = game_after([shifted, shifted, shifted, :step(Pose { at: vec2(10, 0) }), :undo])
  expect undone.desk.coats == twice.desk.coats and undone.desk.on_putty > 0
}

test "turning on Watch leaves nothing to undo, even if the ghost never gets a turn" {
  line = stroke(:pencil, 30, 400)
  expect game_after(line + [:undo]).desk.on_paper() == 0
  expect game_after(line + [:start_watching, :undo]).desk == game_after(line).desk
}

// Strokes fall in and around one corner of the page, so that they cross each other and its edges.
type Near = Int where -40 <= it <= 60

type Deed =
  | drag(Tool, Pressure, [(Near, Near); 2])
  | arrow(Tool, Pressure)
  | undo
  | watch
  | turn_pencil
  | type_note(u8)
  | add_sheet

fn place(corner: (Near, Near)) -> Vec2 { vec2(F32(corner.0), F32(corner.1)) }

// Picking up the pen or putting it down would turn the page, so a run has it throughout or never.
fn in_hand(tool: Tool, has_pen: Bool) -> Tool {
  if has_pen { :pen } else if tool is :pen { :pencil } else { tool }
}

fn Deed.inputs(self, has_pen: Bool) -> List<Input> {
  match self {
    :drag(tool, pressure, [from, to]) => {
      end = Pose { tool: in_hand(tool, has_pen), pressure, at: place(to), is_down: true }
      [:move(Pose { ..end, at: place(from) }), :move(end), :move(Pose { ..end, is_down: false })]
    }
    :arrow(tool, pressure) => [
      :step(Pose { tool: in_hand(tool, has_pen), pressure, at: vec2(10, 0), is_down: true }),
    ]
    :undo => [:undo]
    :watch => [:start_watching]
    :turn_pencil => [:turn_pencil]
    :type_note(number) => [:revise(:retype(:note, "No. {number}"))]
    :add_sheet => [:revise(:add_sheet)]
  }
}

fn ink_on(playing: Game) -> List<List<Mark>> {
  playing.draft?.manuscript.sheets.map(sheet => sheet.marks) else []
}

fn notes_on(playing: Game) -> List<Text> {
  playing.draft?.manuscript.sheets.map(sheet => sheet.note) else []
}

// The model keeps the whole game from before each stroke that changed anything.
test "whatever came before it, an undo takes back the last stroke and nothing else" (
  has_pen: Bool,
  deeds: [Deed; 12],
) {
  set_time_limit(120s)
  var playing = Game(), helper: Ghost? = none, earlier: Game? = none
  if has_pen { playing.hold(:pen, 30) }
  for deed in deeds {
    before = copy playing
    for input in deed.inputs(has_pen) { input.play(edit playing, edit helper) }

    (now, was) = (playing.desk, before.desk)
    if deed is :undo and earlier.take() is some(wanted) {
      expect now.coats == wanted.desk.coats and ink_on(playing) == ink_on(wanted)
      expect now.on_finger == wanted.desk.on_finger and now.heights == was.heights
      expect (now.on_pencil, now.flat) == (was.on_pencil, was.flat)
      expect notes_on(playing) == notes_on(before) and playing.hand.pose == before.hand.pose
      expect now.on_pencil + now.coats.sum(coat => Int(coat)) + now.on_finger + now.on_putty
        == desk.supply
    } else if deed is :undo {
      expect playing == before
    } else if deed is :watch or ink_on(playing).size != ink_on(before).size {
      earlier = none
    } else if now.coats != was.coats or ink_on(playing) != ink_on(before) {
      earlier = before
    } else if now.heights != was.heights {
      earlier = none
    }

    expect playing.can_undo() == (earlier is not none)
  }
}
