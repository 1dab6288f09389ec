// What one frame does to the game: first what the player did since the last, and then the ghost.
import ../rules/desk
import ../rules/press { Pressure }
import ../writing/paper { point_of, spot_at }
import ./draft { Revision }
import ./game { Game }
import ./ghost { Ghost }
import ./hand { Pose, Tool }
import ./stakes { Departure, Handover }

// Each move has its own tool and pressure, since a stylus reports several in a frame. A step is
// a key's move, whose place is measured from wherever the hand is. A press is a change of pressure
// while the player is holding the tool down. Turning on "Watch" is an input too, so that it counts
// even if it's turned off again before the ghost's turn. Leaving `is_agreed` if the player has been
// asked, and has said yes.
pub type Input =
  | move(Pose)
  | step(Pose)
  | press(Tool, Pressure)
  | turn_pencil
  | undo
  | start_watching
  | revise(Revision)
  | leave(Departure, is_agreed: Bool)

// `tool` and `pressure` are what the controls are set to now, after all of the inputs, and
// `is_held_down` is whether a pointer is still on the paper.
pub data Turn {
  inputs: List<Input> = [],
  is_watching: Bool = false,
  tool: Tool = :pencil,
  pressure: Pressure = 30,
  is_held_down: Bool = false,
  seconds: F32,
}

// The tools are in the player's hand or the ghost's, and leave the paper when they're passed over.
// It returns any departure that has to wait for the player to be asked.
pub fn Turn.play(self, edit playing: Game, edit helper: Ghost?) -> Departure? {
  claim playing.can_follow(old playing) and playing.has_kept_track(old playing)
  claim @can_crush() or playing.is_unharmed_since(old playing)
  claim @can_turn_page(old playing) or playing.is_same_page(old playing)

  // Nothing takes the player's sheets or an unread mystery unasked.
  spec is_unread = old playing.is_received() and old playing.has_unfinished_work()
  claim @has_agreed() or @has_revised() or @has_undone() or playing.has_kept_sheets(old playing)
  claim @has_agreed() or not is_unread or playing.is_same_page(old playing)

  var waiting: Departure? = none
  for input in @inputs {
    invariant playing.can_follow(old playing) and playing.has_kept_track(old playing)
    invariant @can_crush() or playing.is_unharmed_since(old playing)
    invariant @can_turn_page(old playing)
      or (playing.is_same_page(old playing) and not playing.has_pen())
    invariant @has_agreed()
      or @has_revised()
      or @has_undone()
      or playing.has_kept_sheets(old playing)
    invariant @has_agreed() or playing.has_kept_unread(old playing)

    spec before = playing
    if input is :leave(to, false) and playing.stake().stops(:tearing) {
      waiting = to
      continue
    }

    input.play(edit playing, edit helper)

    // What this input kept had been kept by all those before it.
    proof game.keeping_adds_up(playing, before, old playing)
  }

  spec after_inputs = playing
  if @is_watching != (helper is not none) {
    playing.lift_hand()
    helper = if @is_watching { Ghost(playing) } else { none }
  }

  spec handed_over = playing
  proof game.keeping_adds_up(handed_over, after_inputs, old playing)
  if edit helper is some(unseen) {
    unseen.work(edit playing, @seconds)
  } else {
    playing.hold(@tool, @pressure, stays_down: @is_held_down)
  }

  proof game.keeping_adds_up(playing, handed_over, old playing)

  // The pen may have stayed in hand, whatever the controls say.
  if waiting is none and @handover() is some(wanted) and playing.hitch() is some(:ask) {
    waiting = :pen_down(wanted)
  }

  waiting
}

// What the controls want in place of the pen.
fn Turn.handover(self) -> Handover? {
  if @is_watching { :ghost } else if @tool is :pen { none } else { :tool(@tool) }
}

fn Input.play(self, edit playing: Game, edit helper: Ghost?) {
  proved require self is not :leave(_, false) or not playing.stake().stops(:tearing)

  claim playing.can_follow(old playing) and playing.has_kept_track(old playing)
  claim @can_crush() or playing.is_unharmed_since(old playing)
  claim @can_turn_page()
    or old playing.has_pen()
    or (playing.is_same_page(old playing) and not playing.has_pen())
  claim self is :leave(_, true) | :revise(_) | :undo or playing.has_kept_sheets(old playing)
  claim self is :leave(_, true) or playing.has_kept_unread(old playing)
  claim if self is :start_watching { playing.has_no_strokes() }

  match self {
    :leave(:next_page, _) => playing.tear_off()
    :leave(:fresh_sheets, _) => playing.start_afresh()
    :leave(:received(sent), _) => playing.receive(sent)
    :leave(:pen_down(_), _) => {
      playing.tear_off()

      // A pen that stayed in hand would start fresh sheets on the new page.
      playing.hold(:pencil, playing.hand.pose.pressure, stays_down: false)
    }
    :revise(change) => playing.revise(change)
    :turn_pencil => playing.turn_pencil()
    :undo => playing.undo()
    :start_watching => playing.forget_strokes()
    :move(pose) => {
      if helper.take() is not none { playing.lift_hand() }
      spec lifted = playing
      playing.move_hand(pose)
      proof game.keeping_adds_up(playing, lifted, old playing)
    }
    :step(pose) => take_step(edit playing, pose)
    :press(tool, pressure) => if helper is none { playing.hold(tool, pressure) }
  }
}

// Each step is a whole stroke, so no key has to be let go to lift the tool. It stays on the page.
fn take_step(edit playing: Game, step: Pose) {
  claim playing.can_follow(old playing) and playing.has_kept_track(old playing)
  claim step.can_crush() or playing.is_unharmed_since(old playing)
  claim playing.has_kept_sheets(old playing)
  claim playing.has_kept_unread(old playing)

  from = point_of(spot_at(playing.hand.pose.at).cell())
  to = point_of(spot_at(from + step.at).cell())
  playing.move_hand(Pose { ..step, at: from, is_down: false })
  playing.move_hand(Pose { ..step, at: from })
  playing.move_hand(Pose { ..step, at: to })
  playing.lift_hand()
}

pub spec fn Turn.has_agreed(self) -> Bool {
  any input in @inputs { input is :leave(_, true) }
}

pub spec fn Turn.has_revised(self) -> Bool {
  any input in @inputs { input is :revise(_) }
}

pub spec fn Turn.has_undone(self) -> Bool {
  any input in @inputs { input is :undo }
}

// Whether the player has asked for another page, had the pen, or left the pad to the ghost.
pub spec fn Turn.can_turn_page(self, before: Game) -> Bool {
  @is_watching
    or before.has_pen()
    or @tool is :pen
    or any input in @inputs { input.can_turn_page() }
}

spec fn Input.can_turn_page(self) -> Bool {
  self is :leave(_, _) | :press(:pen, _)
    or ((self is :move(pose) | :step(pose)) and pose.tool is :pen)
}

// Whether the player has had the pencil on the paper, and in the red.
pub spec fn Turn.can_crush(self) -> Bool {
  (not @is_watching and @is_held_down and @tool is :pencil and @pressure > desk.safe_pressure)
    or any input in @inputs { input.can_crush() }
}

spec fn Input.can_crush(self) -> Bool {
  match self {
    :move(pose) | :step(pose) => pose.can_crush()
    :press(tool, pressure) => tool is :pencil and pressure > desk.safe_pressure
    :turn_pencil | :undo | :start_watching | :revise(_) | :leave(_, _) => false
  }
}
