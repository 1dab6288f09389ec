// An unseen hand, which works on the pad while the player watches. It knows where the notes are,
// but it has the same tools as the player, and the same rules.
import shading { vec2 }
import ../rules/desk
import ../rules/press { Pressure }
import ../writing/notes { Note }
import ./game { Game }
import ./hand { Pose, Tool }
import ./hatching { Hatching }

// A chore that's `for_note` is skipped once that note has nothing left to find.
type Chore { tool: Tool, pressure: Pressure, path: Hatching, for_note: Size? }
  claim @tool is not :pen and @pressure <= desk.safe_pressure

// Each holds the seconds that have been spent on it.
type Activity = reaching(F32) | working(F32) | admiring(F32)

const seconds_to_reach: F32 = 0.9
const seconds_to_admire: F32 = 9

// A longer step than this would cut the corners of a stroke.
const longest_step: F32 = 1.0 / 90.0

// `chores` were planned for the page with that number, and the first is the one in hand.
pub type Ghost { chores: List<Chore>, page_number: Size, activity: Activity = :reaching(0) }

pub fn Ghost.new(playing: Game) -> Ghost {
  var chores = List<Chore>(), has_shown_off = false
  for k, note in playing.story.notes {
    if not playing.evidence[k].has_more_to_read() { continue }
    chores.append(ways_to_read(note, k))
    if note.kind is :drawing and note.sheets_above >= 2 and not has_shown_off {
      chores.append(way_to_invert(note))
      has_shown_off = true
    }
  }

  Ghost { chores, page_number: playing.page_number }
}

// It shades, and crosshatches. If that fails, someone has made a mess, so it erases and tries
// again.
fn ways_to_read(note: Note, number: Size) -> List<Chore> {
  pressure: Pressure = 38 - note.sheets_above * 3
  (rising, falling) = (
    Hatching { area: note.bounds(), slant: 0.42, gap: 7 },
    Hatching { area: note.bounds(), slant: -0.3, gap: 8 },
  )
  shading_it: List<Chore> = [
    Chore { tool: :pencil, pressure, path: rising, for_note: number },
    Chore { tool: :pencil, pressure, path: falling, for_note: number },
    Chore { tool: :pencil, pressure, path: Hatching { ..rising, slant: 0.1 }, for_note: number },
  ]

  erasing_it = Chore {
    tool: :putty,
    pressure: desk.safe_pressure,
    path: Hatching { ..rising, gap: 14 },
    for_note: number,
  }

  shading_it + [erasing_it] + shading_it
}

// Rubbing graphite into a drawing's dents, and cleaning around them, turns it dark on white.
fn way_to_invert(note: Note) -> List<Chore> {
  area = note.bounds()
  [
    Chore {
      tool: :finger,
      pressure: 55,
      path: Hatching { area, slant: 0.15, gap: 5 },
      for_note: none,
    },
    Chore {
      tool: :putty,
      pressure: 27,
      path: Hatching { area, slant: 0.05, gap: 9 },
      for_note: none,
    },
  ]
}

pub fn Ghost.work(edit self, edit playing: Game, seconds: F32) {
  claim is_careful_work(playing, old playing)
  claim spares_mysteries(playing, old playing)
  claim if old playing.has_no_strokes() { playing.has_no_strokes() }

  steps = (seconds / longest_step).ceil().to_int_clamped(1, 10_000)
  for _ in 0..steps {
    if playing.page_number != @page_number { self = Ghost(playing) }
    @step(edit playing, seconds / F32(steps))
  }
}

// It keeps the rules that the player does, and never crushes anything. The tool that it holds is
// left at its pressure, so it never sets one above the safe limit.
pub spec fn is_careful_work(now: Game, before: Game) -> Bool {
  now.can_follow(before)
    and now.is_unharmed_since(before)
    and now.has_kept_track(before)
    and (now.hand.pose.pressure <= desk.safe_pressure or identical(now.hand.pose, before.hand.pose))
}

// It never tears off a mystery, even one that has been read, or loses the player's sheets.
pub spec fn spares_mysteries(now: Game, before: Game) -> Bool {
  now.has_kept_sheets(before)
    and (before.mystery is none or (now.is_same_page(before) and now.mystery is not none))
}

fn Ghost.step(edit self, edit playing: Game, seconds: F32) {
  claim is_careful_work(playing, old playing)
  claim spares_mysteries(playing, old playing)

  // It leaves nothing to undo.
  claim if old playing.has_no_strokes() { playing.has_no_strokes() }

  // It never tears off the player's work, except to get from the ink to the dents.
  claim if old playing.has_unfinished_work() and old playing.draft is none {
    playing.is_same_page(old playing)
  }

  chore = @chores.first() else {
    @admire(edit playing, seconds)
    return
  }

  pose = Pose {
    tool: chore.tool,
    pressure: chore.pressure,
    at: chore.path.place_at(0),
    is_ghostly: true,
  }

  match @activity {
    :working(spent) if spent >= chore.path.seconds() => @finish_chore(edit playing)
    :working(spent) => {
      playing.move_hand(Pose { ..pose, at: chore.path.place_at(spent), is_down: true })
      @activity = :working(spent + seconds)
    }
    :reaching(spent) | :admiring(spent) => {
      drift(edit playing, pose, seconds)
      @activity = if spent < seconds_to_reach { :reaching(spent + seconds) } else { :working(0) }
    }
  }
}

fn Ghost.finish_chore(edit self, edit playing: Game) {
  playing.examine()
  _ = @chores.remove(0)
  @chores.retain(chore => chore.for_note.map(k => playing.evidence[k].has_more_to_read()) else true)
  @activity = :reaching(0)
}

// It moves the pencil out of the way for a while, and then goes on to the next page. If it has
// failed to read some of the player's page, it leaves that for them, as it does any mystery.
fn Ghost.admire(edit self, edit playing: Game, seconds: F32) {
  spent = if @activity is :admiring(so_far) { so_far } else { 0 }
  drift(edit playing, Pose { at: vec2(770, 570) }, seconds)
  @activity = :admiring(spent + seconds)
  if spent > seconds_to_admire and not playing.stake().stops(:tearing) and playing.mystery is none {
    playing.tear_off()
  }
}

// Carries the tool toward a place, above the paper.
fn drift(edit playing: Game, goal: Pose, seconds: F32) {
  playing.move_hand(Pose { ..goal, at: playing.hand.pose.at.mix(goal.at, seconds * 6.0) })
}
