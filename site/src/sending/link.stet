// A mystery as the text after a link's `#`. That's base64 of a checksum and a `Parcel`, which hides
// its words from a glance and from nothing more.
import bytes { Bytes }
import codec
import crc
import ../play/clues { Evidence }
import ../play/game { Game }
import ../rules/grid { Column, Row, Spot, cell_count }
import ../writing/handwriting
import ../writing/ink
import ../writing/mystery { Manuscript, Mystery, Sheet, most_sheets }
import ../writing/notes { Kind, SheetsAbove }
import ./packing

pub const most_characters = 16_000

// A long line takes no more characters than a short one, but it takes longer to press into a page.
// So that no link can hang the page, its lines may cross only as many cells as the page has.
pub const most_ink = cell_count

// Every link ends in this, since a messenger may take a last `-` or `_` for punctuation.
const edition = "1"

// Links that have been sent have to go on opening, so these two can only change as saved types may.
data Parcel is Bytes { title: Text, setting: Text, ending: Text, sheets: List<PackedSheet> }
  where sheets.size <= most_sheets

data PackedSheet { note: Text, x: Column, y: Row, caption: Text, ink: List<u8> }

// Why a mystery has no link. `word` counts from 1.
pub type Obstacle = too_much_ink | no_line(Kind, SheetsAbove, word: Size)

// `card` is what the mystery's page has to be judged by, and `address` is the notepad's own.
pub fn link_to(made: Mystery, card: [Evidence], address: Str) -> Text fails Obstacle {
  claim if succeeds {
    result == "{address}#{encode(made)}" and result.size <= 16_000
  }

  claim succeeds
    == (address.size + 1 + encode(made).size <= 16_000
      and not has_too_much_ink(made)
      and has_every_line(card))

  link = "{address}#{encode(made)}"
  if link.size > most_characters or has_too_much_ink(made) { fail :too_much_ink }
  if first_without_line(card) is some(obstacle) { fail obstacle }
  link
}

// It's none if the link is damaged.
pub fn mystery_in(code: Str) -> Mystery? {
  claim if result is some(opened) {
    code.size <= 16_000 and is_within_limits(opened) and has_every_line(card_of(opened))
  }

  if code.size > most_characters { return none }
  sent = try Mystery.of(try decode(code))
  if has_too_much_ink(sent) { return none }
  if first_without_line(card_of(sent)) is not none { return none }

  sent
}

fn card_of(made: Mystery) -> List<Evidence> {
  Game.of(mystery.story_of(made), mystery.grain).evidence
}

fn has_too_much_ink(written: Manuscript) -> Bool {
  written.sheets.sum(sheet => ink.cells_crossed(sheet.marks)) > most_ink
}

fn first_without_line(card: [Evidence]) -> Obstacle? {
  claim (result is none) == has_every_line(card)

  for note in card {
    if note.clues.find_where(clue => not clue.has_line()) is some(k) {
      return :no_line(note.kind, note.sheets_above, word: k + 1)
    }
  }

  none
}

// It names a word by its place, since the maker may have handed the pencil to someone else.
pub fn Obstacle.reason(self) -> Text {
  match self {
    :too_much_ink => "There's no link, since there's too much ink to fit in one."
    :no_line(kind, sheets_above, word) => {
      what = if kind is :words { "word {word} of the note" } else { "the sketch" }
      place = sheets_above.with_noun("page", "pages")
      "There's no link, since {what} {place} up leaves the card no line to judge."
    }
  }
}

pub fn encode(written: Manuscript) -> Text { seal(bytes.encode(parcel_of(written))) }

fn decode(code: Str) -> Manuscript? {
  claim never panics
  claim terminates

  manuscript_in(try bytes.try_decode<Parcel>(try unseal(code)))
}

fn seal(body: [u8]) -> Text {
  claim unseal(result) == body

  var sealed = List<u8>()
  sealed.put_be32(crc.crc32(0, body))
  sealed.extend(body)
  codec.base64_with(sealed, codec.base64_url_safe) + edition
}

fn unseal(code: Str) -> List<u8>? {
  sealed = try codec.from_base64_exact(try code.strip_suffix(edition), codec.base64_url_safe)
  if (try sealed.be32(0)) == crc.crc32(0, sealed[4..]) { sealed[4..] } else { none }
}

fn parcel_of(written: Manuscript) -> Parcel {
  claim manuscript_in(result) == written

  Parcel {
    title: written.title,
    setting: written.setting,
    ending: written.ending,
    sheets: written.sheets.map(packed),
  }
}

fn manuscript_in(parcel: Parcel) -> Manuscript? {
  sheets = parcel.sheets.filter_map(unpacked)
  if sheets.size != parcel.sheets.size { return none }
  Manuscript { title: parcel.title, setting: parcel.setting, ending: parcel.ending, sheets }
}

fn packed(sheet: Sheet) -> PackedSheet {
  claim unpacked(result) == sheet

  Spot { x, y } = sheet.start
  PackedSheet { note: sheet.note, x, y, caption: sheet.caption, ink: packing.pack(sheet.marks) }
}

fn unpacked(sheet: PackedSheet) -> Sheet? {
  Sheet {
    note: sheet.note,
    start: Spot { x: sheet.x, y: sheet.y },
    caption: sheet.caption,
    marks: try packing.unpack(sheet.ink),
  }
}

// ## What a link promises

spec fn has_every_line(card: [Evidence]) -> Bool {
  every note in card {
    every clue in note.clues { clue.has_line() }
  }
}

spec fn is_within_limits(written: Manuscript) -> Bool {
  1 <= written.sheets.size <= 5
    and is_handwritten(written.title, 20)
    and written.setting.char_count() <= 120
    and written.ending.char_count() <= 120
    and written.sheets.sum(sheet => ink.cells_crossed(sheet.marks)) <= 480_000
    and every sheet in written.sheets {
      not sheet.is_empty() and is_handwritten(sheet.note, 60) and sheet.caption.char_count() <= 30
    }
}

spec fn is_handwritten(text: Str, most: Int) -> Bool {
  text.char_count() <= most and every letter in text.chars { handwriting.can_write(letter) }
}

pub proof fn reads_back(written: Manuscript) { claim decode(encode(written)) == written }

// Every link that's given opens the mystery that it was given for.
pub proof fn opens_as_made(made: Mystery, address: Str) {
  claim if link_to(made, card_of(made), address) succeeds { mystery_in(encode(made)) == made }

  reads_back(made)
}
