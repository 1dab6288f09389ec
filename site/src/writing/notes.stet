// What was written on the pages that have been torn off.
import ./handwriting { Figure }
import ./strokes { Bounds }

// How many sheets above this page a note was written. The sheets between soften its dents.
pub type SheetsAbove = Int where 1 <= it <= 5

pub type Kind = words | drawing

pub data Note { kind: Kind, sheets_above: SheetsAbove, figures: List<Figure> }

// One pad's worth of notes. `setting` is told at the start, and `ending` once they've all been
// read.
pub data Story { letterhead: Text, setting: Text, ending: Text, notes: List<Note> }

pub fn Note.bounds(self) -> Bounds { Bounds.around(@figures.flat_map(figure => figure.strokes)) }

// How deep its dents are, in microns.
pub fn Note.depth(self) -> F32 { depth_under(@sheets_above) }

table depth_under(sheets: SheetsAbove) -> F32 {
  1    => 64
  2    => 48
  3    => 34
  4    => 23
  else => 15
}

// How far its dents reach to each side of the pen's line, in cells.
pub fn Note.half_width(self) -> F32 { 3.0 + F32(@sheets_above) * 0.15 }
