// Makes a page: a mat of fibers, with the dents of the notes that were written above it.
import shading { Vec2, direction, noise, random, smoothstep, vec2 }
import ../rules/grid { CellId, Spot, cell_count, columns }
import ../rules/press { Height, Heights }
import ./notes { Note }
import ./strokes

const mean_height: F32 = 218
const long_fibers = 9000

pub fn spot_at(point: Vec2) -> Spot {
  Spot.nearest(point.x.round().to_int_clamped(), point.y.round().to_int_clamped())
}

pub fn point_of(cell: CellId) -> Vec2 { vec2(F32(cell % columns), F32(cell / columns)) }

// How far each cell has been pressed down, in microns.
pub type Dents = List<F32> where it.size == cell_count

pub fn dents_of(written: [Note]) -> Dents {
  var dents = List.filled(cell_count, F32(0))
  for note in written { press_in(edit dents, note) }
  dents
}

// Each seed gives the paper a different grain.
pub fn heights_of(dents: Dents, seed: u16) -> Heights {
  tooth = fibers(seed)
  List.filled_by(
    cell_count,
    cell => Height((mean_height + tooth[cell] - dents[cell]).to_int_clamped(0, 255)),
  )
}

// Where two lines cross, the paper keeps the deeper dent.
fn press_in(edit dents: [F32], note: Note) {
  for figure in note.figures {
    for stroke in figure.strokes {
      for station in strokes.stations(stroke, 1.0) {
        depth = note.depth() * (0.88 + noise(station.at * 0.05) * 0.24)
        for cell in spot_at(station.at).cells_within(4) {
          distance = (point_of(cell) - station.at).length()
          dents[cell] = max(dents[cell], depth * smoothstep(note.half_width(), 1.1, distance))
        }
      }
    }
  }
}

// The paper's roughness, in microns above or below its mean: a fine grain, with longer fibers that
// lie across it in all directions.
fn fibers(seed: u16) -> List<F32> {
  origin = vec2(F32(seed % 256), F32(seed / 256)) * 7.0
  var tooth = List.filled_by(cell_count, cell => {
    at = point_of(cell) + origin
    (random(cell + Int(seed) * 977) - 0.5) * 11.0
      + (noise(at.rotate(vec2(0.46, 0.3))) - 0.5) * 19.0
      + (noise(at * 0.04) - 0.5) * 3.0
  })

  for fiber in 0..long_fibers {
    chance = (Int(seed) * long_fibers + fiber) * 3
    start = vec2(random(chance) * F32(columns), random(chance + 1) * F32(grid.rows))
    angle = random(chance + 2) * 6.283
    for step in 0..12 {
      cell = spot_at(start + direction(angle + F32(step) * 0.03) * F32(step)).cell()
      tooth[cell] += (12.0 - tooth[cell]) * 0.4
    }
  }

  tooth
}
