// The page is a grid of cells, each about as wide as a paper fiber is long.

pub const columns = 800
pub const rows = 600
pub const cell_count = columns * rows

// Cells are numbered in rows from the top left.
pub type CellId = Int where 0 <= it < cell_count

pub type Column = Int where 0 <= it < columns
pub type Row = Int where 0 <= it < rows

// No tool covers more of the page than this.
pub type Radius = Int where 0 <= it <= 64

pub data Spot { x: Column, y: Row }

// The way that a tool is traveling, in sixteenths of a cell.
pub data Heading { across: Int, down: Int } where -16 <= across <= 16 and -16 <= down <= 16

// How many cells this one is to the right of a line that runs through the spot.
pub fn Spot.lane(self, heading: Heading, cell: CellId) -> Int {
  ((cell / columns - @y) * heading.across - (cell % columns - @x) * heading.down).floor_div(16)
}

// A short move from one cell to a neighbor.
pub data Nudge { across: Int, down: Int } where -3 <= across <= 3 and -3 <= down <= 3

// The cell from which the nudge would arrive at this one. It stops at the page's edge.
pub fn Nudge.source(self, cell: CellId) -> CellId {
  claim -3 <= result % columns - cell % columns <= 3
    and -3 <= result / columns - cell / columns <= 3

  Spot.nearest(cell % columns - @across, cell / columns - @down).cell()
}

pub spec fn is_on_edge(cell: CellId) -> Bool {
  cell % columns == 0
    or cell % columns == columns - 1
    or cell / columns == 0
    or cell / columns == rows - 1
}

// The spot on the page that's nearest to this column and row.
pub fn Spot.nearest(x: Int, y: Int) -> Spot {
  Spot { x: x.clamp(0, columns - 1), y: y.clamp(0, rows - 1) }
}

pub fn Spot.of_cell(cell: CellId) -> Spot {
  claim result.cell() == cell

  Spot { x: cell % columns, y: cell / columns }
}

pub fn Spot.cell(self) -> CellId { @y * columns + @x }

pub fn Spot.distance_squared(self, cell: CellId) -> Int {
  (across, down) = (cell % columns - @x, cell / columns - @y)
  across * across + down * down
}

pub fn Spot.is_within(self, radius: Radius, cell: CellId) -> Bool {
  @distance_squared(cell) <= radius * radius
}

// Whether the cell is no more than this many rows and columns away.
pub spec fn Spot.is_in_reach(self, reach: Int, cell: CellId) -> Bool {
  -reach <= cell % columns - @x <= reach and -reach <= cell / columns - @y <= reach
}

pub proof fn disc_fits_its_square(center: Spot, radius: Radius) {
  claim every cell in 0..cell_count {
    if center.is_within(radius, cell) { center.is_in_reach(radius, cell) }
  }
}

// The cells of a disc. The part that hangs over an edge of the page is left out.
pub fn Spot.cells_within(self, radius: Radius) -> List<CellId> {
  claim every cell in result { @is_within(radius, cell) }
  claim every cell in 0..cell_count {
    if @is_within(radius, cell) { result.has(cell) }
  }

  // They're in order, so none comes twice.
  claim every later in 0..result.size {
    every earlier in 0..later { result[earlier] < result[later] }
  }

  proof disc_fits_its_square(self, radius)
  var cells = List<CellId>()
  for y in max(@y - radius, 0)..min(@y + radius + 1, rows) {
    for x in max(@x - radius, 0)..min(@x + radius + 1, columns) {
      invariant every seen in 0..cell_count {
        if seen < y * columns + x and @is_within(radius, seen) { cells.has(seen) }
      }

      cell = y * columns + x
      if @is_within(radius, cell) { cells.push(cell) }
    }
  }

  cells
}
