// A mystery as the text after a link's `#`. That's base64 of a checksum and a `Parcel`, which hides
// its words from a glance and from nothing more.
import bytes { Bytes }
import codec
import crc
import ../play/clues { Evidence }
import ../play/game { Game }
import ../rules/grid { Column, Row, Spot, cell_count }
import ../writing/ink
import ../writing/mystery { Manuscript, Mystery, Sheet, most_sheets }
import ../writing/notes { Kind, SheetsAbove }
import ./packing

pub const most_characters = 16_000

// A long line takes no more characters than a short one, but it takes longer to press into a page.
// So that no link can hang the page, its lines may cross only as many cells as the page has.
pub const most_ink = cell_count

// Every link ends in this, since a messenger may take a last `-` or `_` for punctuation.
const edition = "1"

// Links that have been sent have to go on opening, so these two can only change as saved types may.
data Parcel is Bytes { title: Text, setting: Text, ending: Text, sheets: List<PackedSheet> }
  where sheets.size <= most_sheets

data PackedSheet { note: Text, x: Column, y: Row, caption: Text, ink: List<u8> }

// Why a mystery has no link. `word` counts from 1.
pub type Obstacle = too_much_ink | no_line(Kind, SheetsAbove, word: Size)

// `card` is what the mystery's page has to be judged by, and `address` is the notepad's own.
pub fn link_to(made: Mystery, card: [Evidence], address: Str) -> Text fails Obstacle {
  link = "{address}#{encode(made)}"
  if link.size > most_characters or has_too_much_ink(made) { fail :too_much_ink }
  if first_without_line(card) is some(obstacle) { fail obstacle }
  link
}

// It's none if the link is damaged.
pub fn mystery_in(code: Str) -> Mystery? {
  if code.size > most_characters { return none }
  sent = try Mystery.of(try decode(code))
  if has_too_much_ink(sent) { return none }
  if first_without_line(Game.of(mystery.story_of(sent), mystery.grain).evidence) is not none {
    return none
  }

  sent
}

fn has_too_much_ink(written: Manuscript) -> Bool {
  written.sheets.sum(sheet => ink.cells_crossed(sheet.marks)) > most_ink
}

fn first_without_line(card: [Evidence]) -> Obstacle? {
  for note in card {
    if note.clues.find_where(clue => not clue.has_line()) is some(k) {
      return :no_line(note.kind, note.sheets_above, word: k + 1)
    }
  }

  none
}

// It names a word by its place, since the maker may have handed the pencil to someone else.
pub fn Obstacle.reason(self) -> Text {
  match self {
    :too_much_ink => "There's no link, since there's too much ink to fit in one."
    :no_line(kind, sheets_above, word) => {
      what = if kind is :words { "word {word} of the note" } else { "the sketch" }
      place = sheets_above.with_noun("page", "pages")
      "There's no link, since {what} {place} up leaves the card no line to judge."
    }
  }
}

pub fn encode(written: Manuscript) -> Text {
  body = bytes.encode(Parcel {
    title: written.title,
    setting: written.setting,
    ending: written.ending,
    sheets: written.sheets.map(packed),
  })

  var sealed = List<u8>()
  sealed.put_be32(crc.crc32(0, body))
  sealed.extend(body)
  codec.base64_url(sealed) + edition
}

fn decode(code: Str) -> Manuscript? {
  sealed = try codec.from_base64_exact(try code.strip_suffix(edition), codec.base64_url_safe)
  checksum = try sealed.be32(0)
  if checksum != crc.crc32(0, sealed[4..]) { return none }

  parcel = try bytes.try_decode<Parcel>(sealed[4..])
  var sheets = List<Sheet>()
  for sheet in parcel.sheets { sheets.push(try unpacked(sheet)) }
  Manuscript { title: parcel.title, setting: parcel.setting, ending: parcel.ending, sheets }
}

fn packed(sheet: Sheet) -> PackedSheet {
  Spot { x, y } = sheet.start
  PackedSheet { note: sheet.note, x, y, caption: sheet.caption, ink: packing.pack(sheet.marks) }
}

fn unpacked(sheet: PackedSheet) -> Sheet? {
  Sheet {
    note: sheet.note,
    start: Spot { x: sheet.x, y: sheet.y },
    caption: sheet.caption,
    marks: try packing.unpack(sheet.ink),
  }
}
