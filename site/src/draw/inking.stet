// Shows a draft in ink: the sheet that's on top, over a faint copy of the others.
import shading { rgb }
import ../play/draft { Draft }
import ../writing/handwriting
import ../writing/ink
import ../writing/mystery { Sheet }
import ../writing/strokes { Stroke }
import ../writing/typing { Field }
import ./pen { ink_color }
import ./picture { Picture }

const faint_color = rgb(0.6, 0.62, 0.66)
const refused_color = rgb(0.5, 0.02, 0.01)
const nib_radius: F32 = 1.5

// Which revision of the draft is in the picture already, and how many of its top sheet's marks.
pub type Inked { revision: Size? = none, marks: Size = 0 }

pub fn Inked.new() -> Inked { Inked {} }

pub fn Inked.catch_up(edit self, picture: Picture, writing: Draft) {
  if @revision != writing.revisions {
    self = Inked { revision: writing.revisions }
    reprint(picture, writing)
  }

  marks = writing.sheet().marks
  if marks.size > @marks {
    picture.add_ink(ink.strokes_of(marks[max(@marks - 1, 0)..]), ink_color, nib_radius)
    @marks = marks.size
  }
}

// Everything but the top sheet's drawing.
fn reprint(picture: Picture, writing: Draft) {
  title = writable(:title, writing.manuscript.title)
  picture.reprint(if title.is_blank() { draft.blank_sheet().letterhead } else { title })
  for number, other in writing.manuscript.sheets {
    if number != writing.showing {
      picture.add_ink(note_on(other) + ink.strokes_of(other.marks), faint_color, nib_radius)
    }
  }

  color = if writing.refusal(:note, writing.sheet()) is none { ink_color } else { refused_color }
  picture.add_ink(note_on(writing.sheet()), color, nib_radius)
}

fn note_on(written: Sheet) -> List<Stroke> {
  typing.written(writable(:note, written.note), written.start).flat_map(word => word.strokes)
}

// Typing that's refused is still shown, as far as it can be.
fn writable(field: Field, typed: Str) -> Text {
  var text = ""
  for letter in field.tidied(typed).chars {
    if handwriting.can_write(letter) and text.size < field.most_characters {
      text.push_char(letter)
    }
  }

  text
}
