// Judges what can be read on the page, by comparing each dent with the paper on either side of it.
import shading { exp }
import ../rules/desk { Desk, full_coat }
import ../rules/grid { CellId, Spot, cell_count }
import ../rules/press { Height, Heights, is_no_higher }
import ../writing/handwriting { Figure }
import ../writing/notes { Kind, Note, SheetsAbove }
import ../writing/paper { Dents, spot_at }
import ../writing/strokes { Stroke }

// A clue that's been read has been copied down, so it stays read whatever happens to the page. One
// that's damaged may yet be read, or lost.
pub type Finding = hidden | damaged | read | lost

pub fn Finding.is_unread(self) -> Bool { self is :hidden | :damaged }

// A short length of a line.
data Patch { groove: Cells, banks: Cells }
type Cells = List<CellId> where it.size > 0

// A word or a drawing. It has no patches if it left no line to find, as when a sheet is inked all
// over, and then it stays unread. Its patches are only samples, and `area` is all the paper in or
// beside its lines.
pub type Clue {
  pub readonly text: Text,
  pub readonly finding: Finding = :hidden,
  patches: List<Patch>,
  area: List<CellId>,
}
  claim every patch in @patches {
    (every cell in patch.groove { @area.has(cell) })
      and every cell in patch.banks { @area.has(cell) }
  }

// The clues of one note.
pub data Evidence { kind: Kind, sheets_above: SheetsAbove, clues: List<Clue> }

const stations_per_patch = 10
const bank_offsets: [F32; 4] = [-6, -5, 5, 6]

// The paper beside a line goes out to its banks, with a cell to spare for rounding.
const margin = 7

// A line can be made out if it differs from its banks by this much, where white to black is 10,000.
const legible_contrast = 2600

// A dent that's no deeper than this, in microns, is lost in the paper's grain.
const faintest_relief = 5

pub fn Evidence.of(note: Note, dents: Dents, heights: Heights) -> Evidence {
  claim every clue in result.clues { clue.finding == :hidden and clue.is_dented_in(heights) }

  clues = note.figures.map(figure => Clue.of(figure, dents, heights))
  Evidence { kind: note.kind, sheets_above: note.sheets_above, clues }
}

fn Clue.of(figure: Figure, dents: Dents, heights: Heights) -> Clue {
  patches = patches_of(figure, dents, heights)
  var area = cells_near(figure.strokes.flat_map(stroke => spots_along(stroke)))
  for patch in patches {
    area.extend(patch.groove)
    area.extend(patch.banks)
  }

  Clue { text: figure.text, patches, area }
}

pub fn Clue.has_line(self) -> Bool { not @patches.is_empty() }

fn spots_along(stroke: Stroke) -> List<Spot> {
  var spots = strokes.stations(stroke, 2.0).map(station => spot_at(station.at))
  if stroke.last() is some(end) { spots.push(spot_at(end)) }
  spots
}

fn cells_near(spots: [Spot]) -> List<CellId> {
  claim every cell in 0..cell_count {
    result.has(cell) == any spot in spots { spot.is_within(margin, cell) }
  }

  var cells = List<CellId>(), listed = List.filled(cell_count, u8(0))
  for at, spot in spots {
    invariant every cell in 0..cell_count { cells.has(cell) == (listed[cell] == 1) }
    invariant every cell in 0..cell_count {
      (listed[cell] == 1) == any done in spots[..at] { done.is_within(margin, cell) }
    }

    spec before = listed
    disc = spot.cells_within(margin)
    for k, near in disc {
      invariant every cell in 0..cell_count {
        (listed[cell] == 1) == (before[cell] == 1 or disc[..k].has(cell))
      }

      if listed[near] != 1 { cells.push(near) }
      listed[near] = 1
    }
  }

  cells
}

fn patches_of(figure: Figure, dents: Dents, heights: Heights) -> List<Patch> {
  claim every patch in result { not patch.is_flat(heights) }

  var patches = List<Patch>()
  stations = figure.strokes.flat_map(stroke => strokes.stations(stroke, 2.0))
  for length in stations.chunks(stations_per_patch) {
    groove = length.map(station => spot_at(station.at).cell())
    beside = length.flat_map(station => {
      bank_offsets.map(
        offset => spot_at(station.at + station.heading.perpendicular() * offset).cell()
      )
    })

    // Where lines run close together, what's beside one may be in the next.
    banks = beside.filter(cell => dents[cell] < 1.0)
    if banks.is_empty() { continue }

    // A faint dent may be lost in the grain from the start, and that's no fault of the player's.
    patch = Patch { groove, banks }
    if not patch.is_flat(heights) { patches.push(patch) }
  }

  patches
}

fn mean_height(cells: Cells, heights: Heights) -> Height {
  claim any cell in cells { heights[cell] <= result }
  claim any cell in cells { heights[cell] >= result }

  Height(cells.sum(cell => Int(heights[cell])) / cells.size)
}

// How dark a coat looks, from 0.0 to 1.0. `share` is its share of a full coat.
pub fn tone(share: F32) -> F32 { 1.0 - exp(share * -3.6) }

// The tone of each coat as a whole number, so that the proofs can follow what's done with it.
type Tones = List<u16> where it.size == full_coat + 1

const tones: Tones = List.filled_by(
  full_coat + 1,
  coat => u16((tone(F32(coat) / F32(full_coat)) * 10_000.0).to_int_clamped(0, 10_000)),
)

fn mean_tone(cells: Cells, on: Desk) -> Int {
  claim any cell in cells { tones[on.coats[cell]] <= result }
  claim any cell in cells { tones[on.coats[cell]] >= result }

  cells.sum(cell => Int(tones[on.coats[cell]])) / cells.size
}

// The highest that the banks can be and still seem level with the groove. A heavy dab lowers a
// groove too, so a dent can outlast it.
fn Patch.brim(self, heights: Heights) -> Int {
  Int(mean_height(@groove, heights)) + faintest_relief
}

fn Patch.is_flat(self, heights: Heights) -> Bool { mean_height(@banks, heights) <= @brim(heights) }

// Dark on white is as good as white on dark.
fn Patch.is_legible(self, on: Desk) -> Bool {
  claim if result { @has_contrast(on) and not @is_leveled(on) }
  claim if @is_plain(on) { result }

  proof tones_follow_coats()
  contrast = mean_tone(@banks, on) - mean_tone(@groove, on)
  contrast.abs() >= legible_contrast and not @is_flat(on.heights)
}

// It takes three quarters of a clue to read it, so it's lost once more than a quarter is crushed.
pub fn Clue.examine(edit self, as_new: Heights, on: Desk) {
  claim @follows_from(old self, as_new, on)

  if not @finding.is_unread() { return }
  legible = @patches.count(patch => patch.is_legible(on))
  if legible > 0 and legible * 4 >= @patches.size * 3 {
    @finding = :read
  } else if @patches.count(patch => patch.is_flat(on.heights)) * 4 > @patches.size {
    @finding = :lost
  } else if @area.any(cell => on.heights[cell] < as_new[cell]) {
    @finding = :damaged
  }
}

pub fn Evidence.examine(edit self, as_new: Heights, on: Desk) {
  claim @follows_from(old self, as_new, on)

  for edit clue in @clues { clue.examine(as_new, on) }
}

pub fn Evidence.is_all(self, finding: Finding) -> Bool {
  @clues.all(clue => clue.finding == finding)
}

pub fn Evidence.has_any(self, finding: Finding) -> Bool {
  @clues.any(clue => clue.finding == finding)
}

pub fn Evidence.has_more_to_read(self) -> Bool { @clues.any(clue => clue.finding.is_unread()) }

// ## What the card promises

pub spec fn Evidence.follows_from(self, before: Evidence, as_new: Heights, on: Desk) -> Bool {
  identical(self, Evidence { ..before, clues: @clues })
    and @clues.size == before.clues.size
    and every k, clue in @clues { clue.follows_from(before.clues[k], as_new, on) }
}

// Whether this is what an honest look at the page makes of the clue that it was before.
pub spec fn Clue.follows_from(self, before: Clue, as_new: Heights, on: Desk) -> Bool {
  identical(self, Clue { ..before, finding: @finding }) and match before.finding {
    :read | :lost => @finding == before.finding
    :hidden | :damaged => @is_fairly_judged(on)
      and if @finding is :hidden | :damaged {
        (@finding is :damaged) == (before.finding is :damaged or @is_pressed_down(as_new, on))
      }
  }
}

spec fn Clue.is_fairly_judged(self, on: Desk) -> Bool {
  shown = @patches.count(patch => patch.has_contrast(on) and not patch.is_leveled(on))
  plain = @patches.count(patch => patch.is_plain(on))
  flat = @patches.count(patch => patch.is_flat(on.heights))
  leveled = @patches.count(patch => patch.is_leveled(on))
  broken = @patches.count(patch => not patch.is_whole(on))
  match @finding {
    :read => shown > 0 and shown * 4 >= @patches.size * 3
    :lost => flat * 4 > @patches.size and broken * 4 > @patches.size
    :hidden | :damaged =>
      (plain == 0 or plain * 4 < @patches.size * 3) and leveled * 4 <= @patches.size
  }
}

spec fn Clue.is_pressed_down(self, as_new: Heights, on: Desk) -> Bool {
  any cell in @area { on.heights[cell] < as_new[cell] }
}

// The least graphite that stands out against clean paper.
const faintest_coat = 22

spec fn Patch.has_contrast(self, on: Desk) -> Bool {
  any inside in @groove {
    any beside in @banks {
      (Int(on.coats[beside]) - Int(on.coats[inside])).abs() >= faintest_coat
    }
  }
}

// All of the groove still lies well below all of its banks, however far both have been pushed down.
spec fn Patch.is_whole(self, on: Desk) -> Bool {
  every inside in @groove {
    every beside in @banks { on.heights[beside] > on.heights[inside] + faintest_relief }
  }
}

// It's a clean dent between shaded banks.
spec fn Patch.is_plain(self, on: Desk) -> Bool {
  (every cell in @groove { on.coats[cell] == 0 }) and every cell in @banks {
    on.coats[cell] >= faintest_coat and on.heights[cell] > @brim(on.heights)
  }
}

spec fn Patch.is_leveled(self, on: Desk) -> Bool {
  every cell in @banks { on.heights[cell] <= @brim(on.heights) }
}

pub spec fn Clue.is_dented_in(self, heights: Heights) -> Bool {
  every patch in @patches { not patch.is_flat(heights) }
}

// No ordinary blank stands for a word whose grooves or banks have been pressed down.
pub spec fn Evidence.hides_no_harm(self, as_new: Heights, on: Desk) -> Bool {
  every clue in @clues {
    clue.finding is not :hidden or every patch in clue.patches {
      (every cell in patch.groove { on.heights[cell] >= as_new[cell] })
        and every cell in patch.banks { on.heights[cell] >= as_new[cell] }
    }
  }
}

pub spec fn Evidence.is_true_to(self, as_new: Heights, on: Desk) -> Bool {
  every clue in @clues { clue.is_true_to(as_new, on) }
}

// A clue isn't read unless the pencil has been used, or damaged or lost unless some of its paper is
// lower than when it was new.
spec fn Clue.is_true_to(self, as_new: Heights, on: Desk) -> Bool {
  @is_dented_in(as_new) and match @finding {
    :hidden => true
    :damaged => @is_pressed_down(as_new, on)
    :read => on.on_pencil < desk.supply
    :lost => any patch in @patches {
      any cell in patch.banks { on.heights[cell] < as_new[cell] }
    }
  }
}

pub proof fn looking_invents_nothing(note: Evidence, before: Evidence, as_new: Heights, on: Desk) {
  require before.is_true_to(as_new, on) and note.follows_from(before, as_new, on)
  require is_no_higher(on.heights, as_new)

  claim note.is_true_to(as_new, on)

  prove every k, clue in note.clues { clue.is_true_to(as_new, on) } by {
    clue_stays_true(clue, before.clues[k], as_new, on)
  }
}

proof fn clue_stays_true(clue: Clue, before: Clue, as_new: Heights, on: Desk) {
  require before.is_true_to(as_new, on) and clue.follows_from(before, as_new, on)
  require is_no_higher(on.heights, as_new)

  claim clue.is_true_to(as_new, on)

  if before.finding.is_unread() and clue.finding is :lost {
    if clue.patches.first_where(patch => patch.is_flat(on.heights)) is some(patch) {
      flat_means_pressed(patch, as_new, on.heights)
    }
  }
}

proof fn flat_means_pressed(patch: Patch, as_new: Heights, now: Heights) {
  require patch.is_flat(now) and not patch.is_flat(as_new) and is_no_higher(now, as_new)

  claim any cell in patch.banks { now[cell] < as_new[cell] }
}

fn is_fair(scale: Tones) -> Bool {
  scale[0] == 0 and every dark in 0..=full_coat {
    (dark < faintest_coat or scale[dark] >= legible_contrast) and every light in 0..=full_coat {
      dark - light >= faintest_coat or Int(scale[dark]) - Int(scale[light]) < legible_contrast
    }
  }
}

// The build works this out, for every pair of coats.
const are_tones_fair: Bool = is_fair(tones)

proof fn tones_follow_coats() {
  claim is_fair(tones)
  prove are_tones_fair
}
