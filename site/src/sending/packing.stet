// Packs ink into bytes. Each mark is one varint, which takes one byte for a short line, two for a
// place near the last, and three for anywhere else.
import leb128
import ../rules/grid { CellId, Column, Radius, Row, Spot }
import ../writing/ink { Mark }

// How many rows and columns away each kind of number reaches, and where the larger kinds begin.
const short_reach = 5
const near_reach = 44
const first_near = 128
const first_far = 16_384

const corner = Spot { x: 0, y: 0 }

pub fn pack(marks: [Mark]) -> List<u8> {
  claim result == bytes_of(marks, corner)

  var packed = List<u8>(), from = corner
  for mark in marks {
    leb128.put(edit packed, u64(number_of(mark, from)))
    from = mark.at
  }

  packed
}

pub fn unpack(packed: [u8]) -> List<Mark>? {
  claim never panics
  claim terminates
  claim every drawn: List<Mark> {
    if packed == bytes_of(drawn, corner) { result == drawn }
  }

  var marks = List<Mark>(), at = 0
  while at < packed.size {
    invariant every drawn: List<Mark> {
      if packed == bytes_of(drawn, corner) {
        marks.is_prefix_of(drawn)
          and packed[at..] == bytes_of(drawn[marks.size..], marks.last()?.at else corner)
      }
    }

    number = try Size.of(try leb128.read(packed, edit at))
    marks.push(try mark_of(number, marks.last()?.at else corner))
  }

  marks
}

pub spec fn bytes_of(marks: [Mark], from: Spot) -> List<u8> {
  first = marks.first() else return []
  leb128.encoding(number_of(first, from)) + bytes_of(marks[1..], first.at)
}

fn number_of(mark: Mark, from: Spot) -> Size {
  claim mark_of(result, from) == mark

  flag = if mark.is_joined { 1 } else { 0 }
  if mark.is_joined and place_in_square(mark.at, from, short_reach) is some(place) { return place }
  if place_in_square(mark.at, from, near_reach) is some(place) {
    return first_near + place * 2 + flag
  }

  first_far + mark.at.cell() * 2 + flag
}

fn mark_of(number: Size, from: Spot) -> Mark? {
  if number < first_near {
    return Mark { at: try spot_in_square(number, from, short_reach), is_joined: true }
  }

  is_joined = number % 2 == 1
  if number < first_far {
    return Mark { at: try spot_in_square((number - first_near) / 2, from, near_reach), is_joined }
  }

  Mark { at: Spot.of_cell(try CellId.of((number - first_far) / 2)), is_joined }
}

// The cells of a square are numbered in rows, as the page's are.
fn place_in_square(spot: Spot, center: Spot, reach: Radius) -> Size? {
  (across, down, side) = (spot.x - center.x + reach, spot.y - center.y + reach, reach * 2 + 1)
  if 0 <= across < side and 0 <= down < side { down * side + across } else { none }
}

fn spot_in_square(place: Size, center: Spot, reach: Radius) -> Spot? {
  side = reach * 2 + 1
  if place >= side * side { return none }
  Spot {
    x: try Column.of(center.x + place % side - reach),
    y: try Row.of(center.y + place / side - reach),
  }
}
