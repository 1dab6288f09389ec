// What one frame does to the game: first what the player did since the last, and then the ghost.
import ../rules/desk
import ../rules/press { Pressure }
import ../writing/mystery { Mystery }
import ../writing/paper { point_of, spot_at }
import ./draft { Revision }
import ./game { Game }
import ./ghost { Ghost }
import ./hand { Pose, Tool }

// Each move has its own tool and pressure, since a stylus reports several in a frame. A step is
// a key's move, whose place is measured from wherever the hand is. A press is a change of pressure
// while the player is holding the tool down.
pub type Input =
  | move(Pose)
  | step(Pose)
  | press(Tool, Pressure)
  | turn_pencil
  | revise(Revision)
  | leave(Departure, is_agreed: Bool)

// The ways to leave a page. One `is_agreed` if the player has been asked, and has said yes.
pub type Departure = next_page | fresh_sheets | received(Mystery)

// `tool` and `pressure` are what the controls are set to now, after all of the inputs, and
// `is_held_down` is whether a pointer is still on the paper.
pub data Turn {
  inputs: List<Input> = [],
  is_watching: Bool = false,
  tool: Tool = :pencil,
  pressure: Pressure = 30,
  is_held_down: Bool = false,
  seconds: F32,
}

// The tools are in the player's hand or the ghost's, and leave the paper when they're passed over.
// It returns any departure that has to wait for the player to be asked.
pub fn Turn.play(self, edit playing: Game, edit helper: Ghost?) -> Departure? {
  claim playing.can_follow(old playing) and playing.has_kept_track(old playing)
  claim @can_crush() or playing.is_unharmed_since(old playing)
  claim @can_turn_page(old playing) or playing.is_same_page(old playing)

  var waiting: Departure? = none
  for input in @inputs {
    invariant playing.can_follow(old playing) and playing.has_kept_track(old playing)
    invariant @can_crush() or playing.is_unharmed_since(old playing)
    invariant @can_turn_page(old playing)
      or (playing.is_same_page(old playing) and not playing.has_pen())

    match input {
      :leave(to, false) if playing.has_stake() => waiting = to
      :leave(:next_page, _) => playing.tear_off()
      :leave(:fresh_sheets, _) => playing.start_afresh()
      :leave(:received(sent), _) => playing.receive(sent)
      :revise(change) => playing.revise(change)
      :turn_pencil => playing.turn_pencil()
      :move(pose) => {
        if helper.take() is not none { playing.lift_hand() }
        playing.move_hand(pose)
      }
      :step(pose) => take_step(edit playing, pose)
      :press(tool, pressure) => if helper is none { playing.hold(tool, pressure) }
    }
  }

  if @is_watching != (helper is not none) {
    playing.lift_hand()
    helper = if @is_watching { Ghost(playing) } else { none }
  }

  if edit helper is some(unseen) {
    unseen.work(edit playing, @seconds)
  } else {
    playing.hold(@tool, @pressure, stays_down: @is_held_down)
  }

  waiting
}

// Each step is a whole stroke, so no key has to be let go to lift the tool. It stays on the page.
fn take_step(edit playing: Game, step: Pose) {
  claim playing.can_follow(old playing) and playing.has_kept_track(old playing)
  claim step.can_crush() or playing.is_unharmed_since(old playing)

  from = point_of(spot_at(playing.hand.pose.at).cell())
  to = point_of(spot_at(from + step.at).cell())
  playing.move_hand(Pose { ..step, at: from, is_down: false })
  playing.move_hand(Pose { ..step, at: from })
  playing.move_hand(Pose { ..step, at: to })
  playing.lift_hand()
}

// Whether the player has asked for another page, had the pen, or left the pad to the ghost.
pub spec fn Turn.can_turn_page(self, before: Game) -> Bool {
  @is_watching or before.has_pen() or @tool is :pen or any input in @inputs {
    input is :leave(_, _) | :press(:pen, _)
      or ((input is :move(pose) | :step(pose)) and pose.tool is :pen)
  }
}

// Whether the player has had the pencil on the paper, and in the red.
pub spec fn Turn.can_crush(self) -> Bool {
  (not @is_watching and @is_held_down and @tool is :pencil and @pressure > desk.safe_pressure)
    or any input in @inputs {
      match input {
        :move(pose) | :step(pose) => pose.can_crush()
        :press(tool, pressure) => tool is :pencil and pressure > desk.safe_pressure
        :turn_pencil | :revise(_) | :leave(_, _) => false
      }
    }
}
