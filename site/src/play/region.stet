// A rectangle of cells, so that only the part of the page that changed is sent to the GPU.
import ../rules/grid { CellId, Radius, Spot, cell_count, columns, rows }

// Both corners are inside it.
pub data Region { first: Spot, last: Spot } where first.x <= last.x and first.y <= last.y

pub const whole_page = Region {
  first: Spot { x: 0, y: 0 },
  last: Spot { x: columns - 1, y: rows - 1 },
}

pub spec fn Region.has(self, cell: CellId) -> Bool {
  @first.x <= cell % columns <= @last.x and @first.y <= cell / columns <= @last.y
}

pub fn Region.around(center: Spot, radius: Radius) -> Region {
  claim every cell in 0..cell_count { result.has(cell) == center.is_in_reach(radius, cell) }

  Region {
    first: Spot.nearest(center.x - radius, center.y - radius),
    last: Spot.nearest(center.x + radius, center.y + radius),
  }
}

pub fn Region.joined(self, other: Region) -> Region {
  claim every cell in 0..cell_count {
    if @has(cell) or other.has(cell) { result.has(cell) }
  }

  Region {
    first: Spot { x: min(@first.x, other.first.x), y: min(@first.y, other.first.y) },
    last: Spot { x: max(@last.x, other.last.x), y: max(@last.y, other.last.y) },
  }
}

pub fn Region.width(self) -> Size { @last.x - @first.x + 1 }
pub fn Region.height(self) -> Size { @last.y - @first.y + 1 }
