// What can be typed for a mystery, and why some of it is refused.
import unicode
import ../rules/grid { Spot, columns, rows }
import ./handwriting { Figure, Style }
import ./paper { point_of }
import ./strokes { Bounds }

// Each sheet has the first two, and a mystery has one of each of the rest.
pub table Field | label: Str | most_characters: Int | is_handwritten: Bool {
  note          | "Note"     | 60                   | true
  caption       | "Caption"  | 30                   | false
  title         | "Title"    | 20                   | true
  setting       | "Setting"  | 120                  | false
  ending        | "Ending"   | 120                  | false
}

pub type Refusal = too_long | lacks(Char) | off_page

// What the typing is taken to say.
pub fn Field.tidied(self, typed: Str) -> Text {
  text = unicode.trim(typed)
  if @is_handwritten { text.replace("’", "'").replace("‘", "'") } else { text }
}

// `start` is where a note starts. A title that's short enough always fits on the letterhead.
pub fn Field.refusal_of(self, text: Str, start: Spot) -> Refusal? {
  claim if result is none { text.char_count() <= @most_characters }
  claim if result is none and @is_handwritten {
    every letter in text.chars { handwriting.can_write(letter) }
  }

  if @is_handwritten {
    for letter in text.chars {
      invariant (every any_letter in text.chars { handwriting.can_write(any_letter) })
        == every later in _rest.chars { handwriting.can_write(later) }

      if not handwriting.can_write(letter) { return :lacks(letter) }
    }
  }

  if text.char_count() > @most_characters { return :too_long }
  if self is :note and not is_on_page(written(text, start)) { return :off_page }
  none
}

// A note's words, in the stories' handwriting. `start` is the left end of its first baseline.
pub fn written(note: Str, start: Spot) -> List<Figure> {
  Style { start: point_of(start.cell()) }.write(note, wrap_at: F32(columns))
}

fn is_on_page(words: [Figure]) -> Bool {
  words.all(word => {
    Bounds { low, high } = Bounds.around(word.strokes)
    low.x >= 0 and low.y >= 0 and high.x < F32(columns) and high.y < F32(rows)
  })
}

pub fn Refusal.reason(self, field: Field) -> Text {
  match self {
    :too_long => "That's more than {field.most_characters} characters."
    :lacks(letter) if letter.is_space() => "The handwriting has only the plain kind of space."
    :lacks(letter) => "The handwriting has no \"{letter}\"."
    :off_page => "That won't fit on the page. Move it, or shorten it."
  }
}
