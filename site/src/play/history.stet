// What "Undo" knows of the player's strokes.
import ../rules/desk { Desk }
import ../writing/ink { Mark }
import ./draft { Draft }
import ./hand { Pose }

// All that a stroke can change: the top sheet's ink while there's a draft, and otherwise the desk.
pub type Snapshot = paper(Desk) | ink(List<Mark>)

fn Snapshot.of(on: Desk, writing: Draft?) -> Snapshot {
  if writing is some(written) { :ink(written.sheet().marks) } else { :paper(on) }
}

// Whether the two have the same graphite in every cell, or the same ink.
fn Snapshot.looks_like(self, other: Snapshot) -> Bool {
  match (self, other) {
    (:paper(one), :paper(another)) => one.coats == another.coats
    (:ink(one), :ink(another)) => one == another
    else => false
  }
}

fn Snapshot.is_crushed_since(self, earlier: Snapshot) -> Bool {
  self is :paper(now) and earlier is :paper(was) and now.heights != was.heights
}

// `before_this` is what the stroke that's under way found, and `before_last` is what the last one
// found, if that can be taken back.
pub type History {
  pub readonly before_this: Snapshot? = none,
  pub readonly before_last: Snapshot? = none,
}

pub fn History.new() -> History { History {} }

// This is called just before the hand moves. Changing tools on the paper lifts one, and puts the
// other down.
pub fn History.follow(edit self, from: Pose, to: Pose, on: Desk, writing: Draft?) {
  if not to.is_down or to.tool != from.tool { @end_stroke(on, writing) }
  if not to.is_down { return }
  if to.is_ghostly {
    self = History()
  } else if @before_this is none {
    @before_this = Snapshot.of(on, writing)
  }
}

// A stroke that changed nothing doesn't count. One that only crushed does, but nothing of it can be
// taken back.
fn History.end_stroke(edit self, on: Desk, writing: Draft?) {
  found = @before_this.take() else return
  left = Snapshot.of(on, writing)
  if not left.looks_like(found) {
    @before_last = found
  } else if left.is_crushed_since(found) {
    @before_last = none
  }
}

pub fn History.take_last(edit self) -> Snapshot? { @before_last.take() }

// ## The words that the claims use

pub spec fn History.is_empty(self) -> Bool { @before_this is none and @before_last is none }

// Whether what it holds could have come earlier on this page.
pub spec fn History.fits(self, on: Desk, writing: Draft?) -> Bool {
  (@before_this is not some(this) or this.fits(on, writing))
    and (@before_last is not some(last) or last.fits(on, writing))
}

spec fn Snapshot.fits(self, on: Desk, writing: Draft?) -> Bool {
  match self {
    :paper(earlier) => writing is none and on.on_pencil <= earlier.on_pencil
    :ink(_) => writing is not none
  }
}

pub spec fn Snapshot.has_marks_of(self, other: Snapshot) -> Bool {
  match self {
    :paper(one) => other is :paper(another) and one.coats == another.coats
    :ink(one) => other is :ink(another) and one == another
  }
}

// Whether it's still true, after a step that took the page from `was` to `now`. A stroke starts
// from the page as it stood, and can be taken back only while the page is as it left it, apart from
// any stroke that's under way. So an undo changes nothing that its stroke didn't.
pub spec fn History.follows_from(self, before: History, now: Snapshot, was: Snapshot) -> Bool {
  settled = @before_this else now
  has_true_start = @before_this is none or @before_this == before.before_this or @before_this == was
  has_just_ended = @before_last == before.before_this and settled.has_marks_of(was)
  has_lasted =
    @before_last == before.before_last and settled.has_marks_of(before.before_this else was)
  has_true_start and (@before_last is none or has_just_ended or has_lasted)
}
