// How a tool sits on the paper. It rests on the highest fibers under it, and pressure sinks it
// below them. So a broad tool bridges a narrow dent, and a sharp one drops into it.
import ./grid { CellId, Spot, cell_count }

// Heights are in microns. Undented paper is about 220 high.
pub type Height = u8
pub type Heights = List<Height> where it.size == cell_count

pub spec fn is_no_higher(now: Heights, before: Heights) -> Bool {
  every cell in 0..cell_count { now[cell] <= before[cell] }
}

// A percentage of the hardest that a hand can press.
pub type Pressure = Int where 0 <= it <= 100

// The radius of the flat part of a tool's underside, in cells.
pub type Flat = Int where 1 <= it <= 40

// Around the flat there's a bevel this many cells wide, which climbs by `bevel_rise`.
pub const bevel = 6
pub const bevel_rise = 42

pub data Press { center: Spot, flat: Flat, pressure: Pressure }

const deepest_sink = 156

// How many microns a tool sinks below the fibers that it rests on.
pub fn sink(pressure: Pressure) -> Int {
  claim 6 <= result <= deepest_sink

  6 + pressure * (50 + pressure) / 100
}

pub fn Press.covers(self, cell: CellId) -> Bool { @center.is_within(@flat + bevel, cell) }

pub fn Press.cells(self) -> List<CellId> { @center.cells_within(@flat + bevel) }

// How far the underside is above the flat, over this cell.
pub fn Press.rise(self, cell: CellId) -> Int {
  claim result >= 0
  claim if @center.is_within(@flat, cell) { result == 0 }

  beyond_flat = max(@center.distance_squared(cell) - @flat * @flat, 0)
  beyond_flat * bevel_rise / (bevel * (2 * @flat + bevel))
}

// How high the flat would be if the tool were resting on this cell.
pub fn Press.support(self, heights: Heights, cell: CellId) -> Int {
  Int(heights[cell]) - @rise(cell)
}

// What it means for a cell to be high enough to touch the tool: nothing else under the tool holds
// it further above that cell than the pressure sinks it.
pub spec fn Press.touches(self, heights: Heights, cell: CellId) -> Bool {
  @covers(cell) and every other in 0..cell_count {
    if @covers(other) {
      @support(heights, other) - @support(heights, cell) < sink(@pressure)
    }
  }
}

// The height of the flat, once the tool has sunk in.
pub fn Press.level(self, heights: Heights) -> Int {
  claim every cell in 0..cell_count {
    if @covers(cell) {
      @touches(heights, cell) == (@support(heights, cell) > result)
    }
  }

  var highest = @support(heights, @center.cell())
  cells = @cells()
  for at, cell in cells {
    invariant every seen in cells[..at] { @support(heights, seen) <= highest }
    invariant any peak in 0..cell_count { @covers(peak) and @support(heights, peak) == highest }

    highest = max(highest, @support(heights, cell))
  }

  highest - sink(@pressure)
}

// Pressing harder never makes a tool miss a cell that it touched before.
pub proof fn more_pressure_touches_more(
  light: Press,
  pressure: Pressure,
  heights: Heights,
  cell: CellId,
) {
  claim if pressure >= light.pressure and light.touches(heights, cell) {
    Press { ..light, pressure }.touches(heights, cell)
  }
}

// `bite` is how many microns of the cell stand above the tool's underside.
pub data Contact { cell: CellId, bite: Bite }
pub type Bite = Int where 1 <= it <= deepest_sink

// The cells that the tool touches.
pub fn Press.contacts(self, heights: Heights) -> List<Contact> {
  claim every contact in result { @touches(heights, contact.cell) }
  claim every cell in 0..cell_count {
    if @touches(heights, cell) {
      any contact in result { contact.cell == cell }
    }
  }

  claim every later in 0..result.size {
    every earlier in 0..later { result[earlier].cell < result[later].cell }
  }

  level = @level(heights)
  var contacts = List<Contact>()
  for cell in @cells() {
    bite = @support(heights, cell) - level
    if bite > 0 { contacts.push(Contact { cell, bite }) }
  }

  contacts
}
