// What the player is writing, on the sheets above the one that they'll shade.
import shading { Vec2 }
import ../rules/grid { Spot }
import ../writing/ink { Mark }
import ../writing/mystery { Manuscript, Mystery, Sheet, most_sheets }
import ../writing/notes { Story }
import ../writing/paper { spot_at }
import ../writing/strokes
import ../writing/typing { Field, Refusal }
import ./hand { Pose }

// A pen that moves less than this many cells hasn't drawn a new line yet.
const shortest_line: F32 = 2

// The manuscript is just as it was typed, even where that's refused. `showing` is the number of the
// sheet on top, and `revisions` counts every change but new ink. `nib` is where the pen had got to,
// on the page or off it, while it's still down.
pub type Draft {
  pub readonly manuscript: Manuscript,
  pub readonly showing: Size = 0,
  pub readonly revisions: Size = 0,
  nib: Vec2? = none,
} where showing < manuscript.sheets.size

// A note, a caption, a place and clearing are for the sheet that's showing.
pub type Revision = retype(Field, Text) | place_note(Spot) | clear_sheet | add_sheet | show(Size)

pub fn Draft.new() -> Draft { Draft { manuscript: Manuscript { sheets: [new_sheet(0)] } } }

// Each sheet's note starts two lines below the last one's, until it's moved.
fn new_sheet(number: Size) -> Sheet { Sheet { start: Spot.nearest(60, 120 + number * 100) } }

pub fn Draft.sheet(self) -> read Sheet { @manuscript.sheets[@showing] }

pub fn Draft.revise(edit self, change: Revision) {
  // No sheet is ever removed, only the one on top is changed, and only clearing takes its ink.
  claim @manuscript.sheets.size >= old @manuscript.sheets.size
    and every k, was in old @manuscript.sheets {
      (k == old @showing or @manuscript.sheets[k] == was)
        and (change is :clear_sheet or @manuscript.sheets[k].marks == was.marks)
    }

  match change {
    :retype(:note, text) => @manuscript.sheets[@showing].note = text
    :retype(:caption, text) => @manuscript.sheets[@showing].caption = text
    :retype(:title, text) => @manuscript.title = text
    :retype(:setting, text) => @manuscript.setting = text
    :retype(:ending, text) => @manuscript.ending = text
    :place_note(start) => @manuscript.sheets[@showing].start = start
    :clear_sheet => @manuscript.sheets[@showing] = new_sheet(@showing)
    :add_sheet => if @manuscript.sheets.size < most_sheets {
      @manuscript.sheets.push(new_sheet(@manuscript.sheets.size))
      @showing = @manuscript.sheets.size - 1
    }
    :show(number) => if number < @manuscript.sheets.size { @showing = number }
  }

  @revisions += 1
}

// The sheet on top goes back to the ink that it had.
pub fn Draft.restore_ink(edit self, take marks: List<Mark>) {
  claim @has_restored(old marks, old self)

  @manuscript.sheets[@showing].marks = marks
  @revisions += 1
}

pub fn Draft.lift_pen(edit self) { @nib = none }

pub fn Draft.follow(edit self, pose: Pose) {
  claim @has_all_of(old self)
  claim if old @has_dents() { @has_dents() }
  claim if old @has_work() { @has_work() }

  if not pose.is_down {
    @lift_pen()
    return
  }

  if @nib is some(from) and (pose.at - from).length() < shortest_line { return }
  if part_on_page(@nib else pose.at, pose.at) is some((from, to)) {
    ink.add_line(edit @manuscript.sheets[@showing].marks, spot_at(from), spot_at(to))
  }

  @nib = pose.at
}

// It's right to within a cell.
fn part_on_page(from: Vec2, to: Vec2) -> (Vec2, Vec2)? {
  var places = strokes.stations([from, to], 1.0).map(station => station.at)
  places.push(to)
  (try places.first_where(hand.is_on_page), try places.last_where(hand.is_on_page))
}

pub fn Draft.refusal(self, field: Field, sheet: Sheet) -> Refusal? {
  field.refusal_of(field.tidied(@manuscript.text_in(field, sheet)), sheet.start)
}

// A field that stands refused, and the number of a sheet that shows it.
pub fn Draft.first_refused(self) -> (Field, Size)? {
  for field in Field.all {
    if @refusal(field, @sheet()) is not none { return (field, @showing) }
    for number, sheet in @manuscript.sheets {
      if @refusal(field, sheet) is not none { return (field, number) }
    }
  }

  none
}

fn leaves_dents(sheet: Sheet) -> Bool {
  not sheet.marks.is_empty() or not Field.note.tidied(sheet.note).is_blank()
}

pub fn Draft.has_ink(self) -> Bool { @manuscript.sheets.any(sheet => not sheet.marks.is_empty()) }

pub fn Draft.has_dents(self) -> Bool { @manuscript.sheets.any(leaves_dents) }

pub fn Draft.has_typing(self) -> Bool {
  @manuscript.sheets.any(sheet => {
    Field.all.any(field => not field.tidied(@manuscript.text_in(field, sheet)).is_blank())
  })
}

// It has to have dents, and nothing that's refused.
pub fn Draft.finished(self) -> Mystery {
  Manuscript {
    title: Field.title.tidied(@manuscript.title),
    setting: Field.setting.tidied(@manuscript.setting),
    ending: Field.ending.tidied(@manuscript.ending),
    sheets: @manuscript.sheets.filter(leaves_dents).map(sheet => Sheet {
      ..sheet,
      note: Field.note.tidied(sheet.note),
      caption: if sheet.marks.is_empty() { "" } else { Field.caption.tidied(sheet.caption) },
    }),
  }
}

pub spec fn Draft.has_work(self) -> Bool { @has_dents() or @has_typing() }

// Nothing has changed, except that there may be more ink.
pub spec fn Draft.has_all_of(self, before: Draft) -> Bool {
  opaque
  (now, was) = (@manuscript, before.manuscript)
  (now.title, now.setting, now.ending) == (was.title, was.setting, was.ending)
    and now.sheets.size == was.sheets.size
    and every k, sheet in now.sheets {
      Sheet { ..sheet, marks: was.sheets[k].marks } == was.sheets[k]
        and was.sheets[k].marks.is_prefix_of(sheet.marks)
    }
}

// Nothing has changed, except that the sheet on top has this ink.
pub spec fn Draft.has_restored(self, marks: List<Mark>, before: Draft) -> Bool {
  (now, was) = (@manuscript, before.manuscript)
  (now.title, now.setting, now.ending, @showing)
      == (was.title, was.setting, was.ending, before.showing)
    and now.sheets.size == was.sheets.size
    and every k, sheet in was.sheets {
      now.sheets[k] == if k == @showing { Sheet { ..sheet, marks } } else { sheet }
    }
}

pub proof fn keeping_adds_up(last: Draft, middle: Draft, first: Draft) {
  claim last.has_all_of(last)
  claim if last.has_all_of(middle) and middle.has_all_of(first) { last.has_all_of(first) }
}

pub fn blank_sheet() -> Story {
  Story {
    letterhead: "A FRESH SHEET",
    setting: "Draw or type on up to five sheets. They dent the one below, and the first is faintest.",
    ending: "Then pick up the pencil, and they're all torn away.",
    notes: [],
  }
}
