import shading { Vec2, vec2 }
import ./draft { Revision }
import ./game { Game }
import ./ghost { Ghost }
import ./hand { Tool }
import ./helpers { drag, draw, stroke, type_note, zigzag }

const across = [vec2(60, 130), vec2(400, 130)]
const down = [vec2(200, 80), vec2(200, 200)]

// It covers the word "Meet".
fn patch() -> List<Vec2> { zigzag(vec2(30, 85), 200, 4, 16) }

fn ledger(playing: Game) -> [Int; 4] {
  on = playing.desk
  [on.on_pencil, on.coats.sum(coat => Int(coat)), on.on_finger, on.on_putty]
}

fn has_same_cells(one: Game, other: Game) -> Bool {
  one.desk.coats == other.desk.coats and one.desk.heights == other.desk.heights
}

test "an undone line goes onto the putty, the tip stays worn, and there's no second undo" {
  var playing = Game()
  playing.turn_pencil()
  expect not playing.can_undo()

  stroke(edit playing, :pencil, 30, across)
  (drawn, flat) = (ledger(playing), playing.desk.flat)
  playing.undo()
  expect has_same_cells(playing, Game()) and ledger(playing) == [drawn[0], 0, 0, drawn[1]]
  expect playing.desk.flat == flat > 1
    and playing.stake() is :unread_notes
    and not playing.can_undo()

  undone = copy playing
  playing.undo()
  expect playing == undone
}

test "a crossing line is undone after a click on the desk, and the finger stays in hand" {
  var playing = Game()
  stroke(edit playing, :pencil, 30, across)
  first = copy playing
  stroke(edit playing, :pencil, 30, down)
  stroke(edit playing, :pencil, 30, [vec2(-150, 500)])
  playing.hold(:finger, 55)
  playing.undo()
  expect has_same_cells(playing, first) and not playing.can_undo()
  expect playing.hand.pose.tool is :finger and playing.hand.pose.pressure == 55
}

test "an undone rub or stroke of putty leaves the desk just as it was" {
  (tool, pressure) = each((Tool.finger, 55), (Tool.putty, 40))
  var playing = Game()
  stroke(edit playing, :pencil, 30, patch())
  shaded = copy playing.desk
  stroke(edit playing, tool, pressure, across)
  expect playing.desk != shaded

  playing.undo()
  expect playing.desk == shaded
}

test "a clean finger or putty on clean paper changes nothing, so it doesn't count" {
  var playing = Game()
  stroke(edit playing, :pencil, 30, across)
  stroke(edit playing, each(Tool.finger, Tool.putty), 100, [vec2(500, 500), vec2(600, 500)])
  playing.undo()
  expect has_same_cells(playing, Game())
}

test "nothing is undone until the tool is lifted, and then the card keeps its words" {
  var playing = Game()
  stroke(edit playing, :pencil, 30, [vec2(700, 550)])
  dotted = copy playing
  drag(edit playing, :pencil, 30, patch())
  playing.examine()
  held = copy playing
  playing.undo()
  expect not playing.can_undo() and playing == held

  playing.lift_hand()
  playing.undo()
  playing.examine()
  expect has_same_cells(playing, dotted) and playing.evidence[0].clues[0].finding == :read
}

test "undoing a stroke in the red takes its graphite, but the paper and its words stay crushed" {
  var playing = Game()
  stroke(edit playing, :pencil, 100, patch())
  crushed = copy playing.desk.heights
  playing.undo()
  playing.examine()
  expect ledger(playing)[1] == 0 and playing.desk.heights == crushed
  expect playing.evidence[0].clues[0].finding == :lost
}

test "a stroke that only crushes leaves nothing to take back, not even the stroke before it" {
  var playing = Game()
  for y in 520..580 by 2 {
    for _ in 0..9 {
      drag(edit playing, :pencil, 60, [vec2(660, F32(y)), vec2(740, F32(y))])
    }
  }

  playing.lift_hand()
  blackened = copy playing
  stroke(edit playing, :pencil, 70, [vec2(700, 550)])
  expect playing.desk.coats == blackened.desk.coats and not has_same_cells(playing, blackened)
  expect blackened.can_undo() and not playing.can_undo()
}

test "changing tools without lifting starts a new stroke" {
  var playing = Game()
  drag(edit playing, :pencil, 30, across)
  shaded = copy playing.desk
  playing.hold(:putty, 40)
  stroke(edit playing, :putty, 40, down)
  playing.undo()
  expect playing.desk == shaded
}

test "the ghost's strokes can't be undone, and nor can the player's from before them" {
  var playing = Game()
  stroke(edit playing, :pencil, 30, down)
  var helper = Ghost(playing)
  helper.work(edit playing, 10)
  playing.lift_hand()
  expect not playing.can_undo()

  as_left = copy playing
  stroke(edit playing, :pencil, 30, across)
  playing.undo()
  expect has_same_cells(playing, as_left)
}

test "there's nothing to undo on a new page" {
  var playing = Game()
  stroke(edit playing, :pencil, 30, across)
  playing.tear_off()
  expect not playing.can_undo()

  draw(edit playing, down)
  playing.hold(:pencil, 30)
  expect not playing.can_undo()

  stroke(edit playing, :pencil, 30, across)
  playing.hold(:pen, 30)
  expect playing.draft is not none and not playing.can_undo()
}

test "an undone line of ink leaves the typing, and the line that it went on from" {
  var playing = Game(), plain = Game()
  draw(edit plain, [vec2(300, 200), vec2(300, 300)])
  type_note(edit plain, "Dig here", 60, 120)

  draw(edit playing, [vec2(300, 200), vec2(300, 300)])
  draw(edit playing, [vec2(300, 300), vec2(450, 300)])
  type_note(edit playing, "Dig here", 60, 120)

  // Neither of these leaves any new ink.
  for at in [vec2(450, 300), vec2(-150, 500)] { draw(edit playing, [at]) }
  playing.undo()
  expect playing.draft?.manuscript == plain.draft?.manuscript and not playing.can_undo()
}

fn can_undo_after(change: Revision) -> Bool {
  var playing = Game()
  playing.hold(:pen, 30)
  playing.revise(:add_sheet)
  draw(edit playing, down)
  playing.revise(change)
  playing.can_undo()
}

test can_undo_after {
  :add_sheet               => false
  :clear_sheet             => false
  :show(0)                 => false
  :show(1)                 => true
  :retype(:caption, "map") => true
}

test "a line that goes on after its sheet is switched is undone on the new sheet alone" {
  var playing = Game()
  drag(edit playing, :pen, 30, down)
  playing.revise(:add_sheet)
  draw(edit playing, across)
  playing.undo()
  expect playing.draft?.manuscript.sheets.map(sheet => sheet.marks.size) == [2, 0]
}
