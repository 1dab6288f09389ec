// Turns words into the strokes of someone's handwriting.
import shading { Vec2, direction, noise, vec2 }
import ./alphabet
import ./strokes { Bounds, Stroke }

const letter_gap: F32 = 3.0
const word_gap: F32 = 5.0
const line_height: F32 = 20.0

// Where and how something is written. `start` is in cells, `scale` is the cells in one of a path's
// units, and `tilt` turns it clockwise. A `tremor` of 0 is as steady as print.
pub data Style {
  start: Vec2,
  scale: F32 = 2.5,
  tilt: F32 = 0.0,
  slant: F32 = 0.18,
  tremor: F32 = 1.0,
}

// A word or a drawing, with what it says and the strokes that make it, in cells.
pub data Figure { text: Text, strokes: List<Stroke> }

// One figure for each word. A slash between two words starts a new line. So does a word that would
// reach the column `wrap_at`, unless it's the first.
pub fn Style.write(self, text: Str, wrap_at: F32? = none) -> List<Figure> {
  var figures = List<Figure>(), cursor = Vec2.zero()
  for word in text.words() {
    if word == "/" {
      cursor = next_line(cursor)
      continue
    }

    var written = @write_word(word, edit cursor)
    if wrap_at is some(right)
        and not figures.is_empty()
        and Bounds.around(written).high.x >= right {
      cursor = next_line(cursor)
      written = @write_word(word, edit cursor)
    }

    figures.push(Figure { text: word, strokes: written })
    cursor.x += word_gap
  }

  figures
}

fn next_line(cursor: Vec2) -> Vec2 { vec2(0, cursor.y - line_height) }

pub fn can_write(letter: Char) -> Bool { letter == ' ' or alphabet.path_of(letter) is not none }

fn Style.write_word(self, word: Str, edit cursor: Vec2) -> List<Stroke> {
  var written = List<Stroke>()
  for letter in word.chars {
    shape = strokes.parse(alphabet.path_of(letter) else panic("the alphabet lacks a letter"))
    written.append(@place(shape, cursor))
    cursor.x += Bounds.around(shape).high.x + letter_gap
  }

  written
}

pub fn Style.draw(self, caption: Str, path: Str) -> Figure {
  Figure { text: caption, strokes: @place(strokes.parse(path), Vec2.zero()) }
}

fn Style.place(self, shape: [Stroke], offset: Vec2) -> List<Stroke> {
  shape.map(stroke => stroke.map(point => {
    slanted = offset + vec2(point.x + point.y * @slant, point.y)
    on_page = @start + vec2(slanted.x, -slanted.y).rotate(direction(@tilt)) * @scale
    on_page + waver(on_page) * @tremor
  }))
}

// A hand drifts as it crosses the page, so no two letters come out alike.
fn waver(at: Vec2) -> Vec2 {
  slow = vec2(noise(at * 0.02), noise(at * 0.02 + 40.0)) - 0.5
  quick = vec2(noise(at * 0.07 + 80.0), noise(at * 0.07 + 120.0)) - 0.5
  slow * 6.0 + quick * 2.4
}
