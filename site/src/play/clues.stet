// Judges what can be read on the page, by comparing each dent with the paper on either side of it.
import shading { exp }
import ../rules/desk { Coat, Desk, full_coat }
import ../rules/grid { CellId }
import ../rules/press { Heights }
import ../writing/handwriting { Figure }
import ../writing/notes { Kind, Note, SheetsAbove }
import ../writing/paper { Dents, spot_at }
import ../writing/strokes

// A clue that's been read has been copied down, so it stays read whatever happens to the page.
pub type Finding = hidden | read | lost

// A short length of a line. `floor` is the height that its groove had when the page was new.
data Patch { groove: List<CellId>, banks: List<CellId>, floor: Int }

// A word or a drawing. It has no patches if it left no line to find, as when a sheet is inked all
// over, and then it stays hidden.
pub type Clue {
  pub readonly text: Text,
  pub readonly finding: Finding = :hidden,
  patches: List<Patch>,
}

// The clues of one note.
pub data Evidence { kind: Kind, sheets_above: SheetsAbove, clues: List<Clue> }

const stations_per_patch = 10
const bank_offsets: [F32; 4] = [-6, -5, 5, 6]

// A line can be made out if it differs from its banks by this much, where white to black is 1.0.
const legible_contrast: F32 = 0.26

// A dent that's no deeper than this, in microns, is lost in the paper's grain.
const faintest_relief = 5

pub fn Evidence.of(note: Note, dents: Dents, heights: Heights) -> Evidence {
  clues = note.figures.map(figure => Clue {
    text: figure.text,
    patches: patches_of(figure, dents, heights),
  })

  Evidence { kind: note.kind, sheets_above: note.sheets_above, clues }
}

fn patches_of(figure: Figure, dents: Dents, heights: Heights) -> List<Patch> {
  var patches = List<Patch>()
  stations = figure.strokes.flat_map(stroke => strokes.stations(stroke, 2.0))
  for length in stations.chunks(stations_per_patch) {
    groove = length.map(station => spot_at(station.at).cell())
    beside = length.flat_map(station => {
      bank_offsets.map(
        offset => spot_at(station.at + station.heading.perpendicular() * offset).cell()
      )
    })

    // Where lines run close together, what's beside one may be in the next.
    banks = beside.filter(cell => dents[cell] < 1.0)
    if banks.is_empty() { continue }

    // A faint dent may be lost in the grain from the start, and that's no fault of the player's.
    patch = Patch { floor: mean_height(groove, heights), groove, banks }
    if not patch.is_flat(heights) { patches.push(patch) }
  }

  patches
}

fn mean_height(cells: [CellId], heights: Heights) -> Int {
  cells.sum(cell => Int(heights[cell])) / cells.size
}

// How dark a coat looks, from 0.0 to 1.0. `share` is its share of a full coat.
pub fn tone(share: F32) -> F32 { 1.0 - exp(share * -3.6) }

fn mean_tone(cells: [CellId], coats: [Coat]) -> F32 {
  cells.sum(cell => tone(F32(coats[cell]) / F32(full_coat))) / F32(cells.size)
}

fn Patch.is_flat(self, heights: Heights) -> Bool {
  mean_height(@banks, heights) <= @floor + faintest_relief
}

// Dark on white is as good as white on dark.
fn Patch.is_legible(self, on: Desk) -> Bool {
  contrast = mean_tone(@banks, on.coats) - mean_tone(@groove, on.coats)
  contrast.abs() >= legible_contrast and not @is_flat(on.heights)
}

// It takes three quarters of a clue to read it, so it's lost once more than a quarter is crushed.
pub fn Clue.examine(edit self, on: Desk) {
  claim if old @finding != :hidden { @finding == old @finding }

  if @finding != :hidden or @patches.is_empty() { return }
  if @patches.count(patch => patch.is_legible(on)) * 4 >= @patches.size * 3 {
    @finding = :read
  } else if @patches.count(patch => patch.is_flat(on.heights)) * 4 > @patches.size {
    @finding = :lost
  }
}

pub fn Evidence.is_all(self, finding: Finding) -> Bool {
  @clues.all(clue => clue.finding == finding)
}

pub fn Evidence.has_any(self, finding: Finding) -> Bool {
  @clues.any(clue => clue.finding == finding)
}
