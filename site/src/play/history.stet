// What "Undo" knows of the player's strokes.
import ../rules/desk { Desk }
import ../writing/ink { Mark }
import ./draft { Draft }

// All that a stroke can change: the top sheet's ink while there's a draft, and otherwise the desk.
pub type Snapshot = paper(Desk) | ink(List<Mark>)

pub fn Snapshot.of(on: Desk, writing: Draft?) -> Snapshot {
  if writing is some(written) { :ink(written.sheet().marks) } else { :paper(on) }
}

// Whether the two have the same graphite in every cell, or the same ink.
pub fn Snapshot.looks_like(self, other: Snapshot) -> Bool {
  match (self, other) {
    (:paper(one), :paper(another)) => one.coats == another.coats
    (:ink(one), :ink(another)) => one == another
    else => false
  }
}

pub fn Snapshot.is_crushed_since(self, earlier: Snapshot) -> Bool {
  self is :paper(now) and earlier is :paper(was) and now.heights != was.heights
}

// `before_this` is what the stroke that's under way found, and `before_last` is what the last one
// found, if that can be taken back.
pub type History {
  pub readonly before_this: Snapshot? = none,
  pub readonly before_last: Snapshot? = none,
}

pub fn History.new() -> History { History {} }

// It does nothing if a stroke is under way already.
pub fn History.begin_stroke(edit self, on: Desk, writing: Draft?) {
  if @before_this is none { @before_this = Snapshot.of(on, writing) }
}

// A stroke that changed nothing doesn't count. One that only crushed does, but nothing of it can be
// taken back.
pub fn History.end_stroke(edit self, on: Desk, writing: Draft?) {
  found = @before_this.take() else return
  left = Snapshot.of(on, writing)
  if not left.looks_like(found) {
    @before_last = found
  } else if left.is_crushed_since(found) {
    @before_last = none
  }
}

pub fn History.take_last(edit self) -> Snapshot? { @before_last.take() }
