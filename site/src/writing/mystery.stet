// A mystery of the player's own: the sheets that they write, and the story of the page below them.
import ../rules/grid { Spot }
import ./handwriting { Figure }
import ./ink { Mark }
import ./notes { Note, SheetsAbove, Story }
import ./typing { Field, Refusal }

pub const most_sheets = 5

// `start` is where the note starts.
pub data Sheet { note: Text = "", start: Spot, caption: Text = "", marks: List<Mark> = [] }

pub fn Sheet.is_empty(self) -> Bool { @note.is_blank() and @marks.is_empty() }

// The sheets are in the order that they were written.
pub data Manuscript { title: Text = "", setting: Text = "", ending: Text = "", sheets: List<Sheet> }
  where sheets.size <= most_sheets

// A manuscript that's ready to be played.
pub type Mystery = Manuscript where it.is_ready()

pub fn Manuscript.is_ready(self) -> Bool {
  not @sheets.is_empty()
    and @sheets.all(
      sheet => not sheet.is_empty() and Field.all.all(field => @accepts(field, sheet))
    )
}

fn Manuscript.accepts(self, field: Field, sheet: Sheet) -> Bool {
  field.refusal_of(@text_in(field, sheet), sheet.start) is none
}

pub fn Manuscript.text_in(self, field: Field, sheet: Sheet) -> Text {
  match field {
    :note => sheet.note
    :caption => sheet.caption
    :title => @title
    :setting => @setting
    :ending => @ending
  }
}

// Every mystery has the same grain, so that its page depends on nothing that was played before.
pub const grain: u16 = 1

// The last sheet is nearest to the page, and the card lists it first.
pub fn story_of(mystery: Mystery) -> Story {
  var found = List<Note>()
  for k, sheet in reverse mystery.sheets {
    sheets_above: SheetsAbove = mystery.sheets.size - k
    if not sheet.note.is_blank() {
      found.push(Note {
        kind: :words,
        sheets_above,
        figures: typing.written(sheet.note, sheet.start),
      })
    }

    if not sheet.marks.is_empty() {
      drawing = Figure {
        text: worded(:caption, sheet.caption),
        strokes: ink.strokes_of(sheet.marks),
      }

      found.push(Note { kind: :drawing, sheets_above, figures: [drawing] })
    }
  }

  Story {
    letterhead: worded(:title, mystery.title),
    setting: worded(:setting, mystery.setting),
    ending: worded(:ending, mystery.ending),
    notes: found,
  }
}

fn worded(field: Field, text: Str) -> Text {
  if text.is_blank() { wording_for(field) } else { text }
}

// What a field says if it's left blank.
pub table wording_for(field: Field) -> Str {
  :note    => ""
  :caption => "your own hand"
  :title   => "THE SHEET BELOW"
  :setting => "Someone wrote on the pages above this one, and tore them off."
  :ending  => "There it is. Next time, tear off the page before you write."
}
