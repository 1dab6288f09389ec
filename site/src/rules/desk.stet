// The paper, the tools and all the graphite. Other modules can only change a Desk through these
// methods, so the rules here hold whatever they do.
import ./grid { CellId, Heading, Nudge, Spot, cell_count }
import ./press { Contact, Flat, Height, Heights, Press, Pressure }

// The units of graphite in a new pencil, which would blacken the whole page twice.
pub const supply = 250_000_000

// The units of graphite on one cell. A cell that has `full_coat` can take no more.
pub type Coat = u8
pub const full_coat = 255

pub const sharpest_flat = 1
pub const bluntest_flat = 16

// Paper springs back from this much pressure, and no more.
pub const safe_pressure = 60

// `flat` is how blunt the pencil is, and `wear` is what it has shed since it last got blunter.
pub type Desk {
  pub readonly heights: Heights,
  pub readonly coats: List<Coat>,
  pub readonly on_pencil: Size = supply,
  pub readonly on_finger: Size = 0,
  pub readonly on_putty: Size = 0,
  pub readonly flat: Flat = 7,
  wear: Size = 0,
} where coats.size == cell_count
  // Every unit of graphite is on the pencil, the paper, the finger or the putty.
  claim @on_pencil + @coats.sum(coat => Int(coat)) + @on_finger + @on_putty == supply

pub fn Desk.new(take heights: Heights) -> Desk {
  Desk { heights, coats: List.filled(cell_count, 0) }
}

pub fn Desk.on_paper(self) -> Int {
  claim result == @coats.sum(coat => Int(coat))

  supply - @on_pencil - @on_finger - @on_putty
}

// ## The pencil

pub fn Desk.pencil_press(self, center: Spot, pressure: Pressure) -> Press {
  Press { center, flat: @flat, pressure }
}

// One dab of the pencil. A stroke is a row of these.
pub fn Desk.shade(edit self, center: Spot, heading: Heading, pressure: Pressure) {
  spec tip = old @pencil_press(center, pressure)

  // The tip marks only the cells that are high enough to touch it, and crushes no others.
  claim every cell in 0..cell_count {
    tip.touches(old @heights, cell)
      or (@coats[cell] == (old @coats)[cell] and @heights[cell] == (old @heights)[cell])
  }

  // So the tip never dirties a dent that it's lying across, if that's deeper than it sinks.
  claim every dent in 0..cell_count {
    every ridge in 0..cell_count {
      if center.is_within(old @flat, dent)
          and center.is_within(old @flat, ridge)
          and Int((old @heights)[ridge]) - Int((old @heights)[dent]) >= press.sink(pressure) {
        @coats[dent] == (old @coats)[dent]
      }
    }
  }

  // It marks every cell that it touches and that has room, unless it runs out.
  claim every cell in 0..cell_count {
    if tip.touches(old @heights, cell) and (old @coats)[cell] < full_coat and @on_pencil > 0 {
      @coats[cell] > (old @coats)[cell]
    }
  }

  // A light hand does no damage, and nothing that's been pressed down comes back up.
  claim if pressure <= safe_pressure { @heights == old @heights }
  claim every cell in 0..cell_count { @heights[cell] <= (old @heights)[cell] }
  claim @flat >= old @flat and @on_finger == old @on_finger and @on_putty == old @on_putty

  contacts = @pencil_press(center, pressure).contacts(@heights)
  before = @on_pencil
  @shed(contacts, center, heading)
  @wear_down(before - @on_pencil)
  if pressure > safe_pressure { crush(edit @heights, contacts, pressure) }
}

// A lead has soft and gritty veins, which draw streaks along a stroke. Each lane of the tip has one
// of these, and others come to the surface as it wears.
type Softness = Int where 1 <= it <= 20
const veins: [Softness; 16] = [3, 12, 18, 5, 2, 9, 7, 20, 11, 3, 1, 6, 15, 4, 10, 2]

// A fiber scrapes off more the further it stands into the tip, and less as it fills up.
fn Desk.shed(edit self, contacts: [Contact], center: Spot, heading: Heading) {
  spec before = old @coats

  claim every cell in 0..cell_count {
    @coats[cell] == before[cell] or any contact in contacts { contact.cell == cell }
  }

  claim every contact in contacts {
    if before[contact.cell] < full_coat and @on_pencil > 0 {
      @coats[contact.cell] > before[contact.cell]
    }
  }

  for at, contact in contacts {
    invariant every cell in 0..cell_count { @coats[cell] >= before[cell] }
    invariant every done in contacts[..at] {
      if before[done.cell] < full_coat and @on_pencil > 0 { @coats[done.cell] > before[done.cell] }
    }

    room = full_coat - Int(@coats[contact.cell])
    softness = veins[(center.lane(heading, contact.cell).floor_div(2) + @flat * 5).floor_mod(16)]
    scraped = min((contact.bite * softness * room).ceil_div(7000), room)
    amount = min(scraped, @on_pencil)
    @coats[contact.cell] += Coat(amount)
    @on_pencil -= amount
  }
}

// The point is a cone, so a wider flat takes more wear to widen further.
fn Desk.wear_down(edit self, amount: Size) {
  @wear = min(@wear + amount, supply)
  wear_to_widen = 5000 * @flat * @flat
  if @wear >= wear_to_widen and @flat < bluntest_flat {
    @wear -= wear_to_widen
    @flat += 1
  }
}

// Rolling the pencil brings the sharp rim of its flat down on the paper. A sharpener would leave
// graphite in its shavings, and this loses none.
pub fn Desk.turn_pencil(edit self) {
  claim identical(self, Desk { ..old self, flat: sharpest_flat, wear: 0 })

  (@flat, @wear) = (sharpest_flat, 0)
}

// Each dab takes the fibers a quarter of the way down to the height that can bear the pressure.
// That is never so low that firm putty can't reach it.
fn crush(edit heights: Heights, contacts: [Contact], pressure: Pressure) {
  bearable = 220 - (pressure - safe_pressure) * 3
  for contact in contacts {
    excess = Int(heights[contact.cell]) - bearable
    if excess > 0 { heights[contact.cell] -= Height(excess.ceil_div(4)) }
  }
}

// ## The finger

pub const finger_radius = 26

// Skin holds about as much graphite as this many cells do.
pub const finger_cells = 2500

// One dab of a finger that's moving the way of `nudge`.
pub fn Desk.smudge(edit self, center: Spot, nudge: Nudge, pressure: Pressure) {
  // A cell only gets darker if it's under the finger, and lower than a cell just behind it.
  claim every cell in 0..cell_count {
    if @coats[cell] > (old @coats)[cell] {
      center.is_within(finger_radius, cell) and @heights[cell] < @heights[nudge.source(cell)]
    }
  }

  claim @heights == old @heights and @on_pencil == old @on_pencil and @on_putty == old @on_putty

  for cell in center.cells_within(finger_radius) {
    // A fingertip is round, so it bears hardest in the middle. This runs up to about 500.
    grip = (20 + pressure) * (finger_radius * finger_radius - center.distance_squared(cell)) / 160
    source = nudge.source(cell)
    if @heights[cell] < @heights[source] {
      @push_downhill(source, cell, grip)
      @soil(cell, grip)
    } else {
      @pick_up(cell, grip)
    }
  }
}

// Graphite runs like a thick liquid, so it stops once a hollow is darker by enough for its depth.
fn Desk.push_downhill(edit self, from: CellId, to: CellId, grip: Int) {
  if from == to { return }
  drop = Int(@heights[from]) - Int(@heights[to])
  head = Int(@coats[from]) - Int(@coats[to]) + drop * 2
  movable = min(Int(@coats[from]), full_coat - Int(@coats[to]))
  amount = (min(head, movable) * grip / 1000).clamp(0, movable)
  @coats[from] -= Coat(amount)
  @coats[to] += Coat(amount)
}

// A dirty finger leaves some of its graphite in a hollow that's cleaner than it is.
fn Desk.soil(edit self, cell: CellId, grip: Int) {
  coat = Int(@coats[cell])
  movable = min(@on_finger, full_coat - coat)
  amount = ((@on_finger / finger_cells - coat) * grip / 3000).clamp(0, movable)
  @on_finger -= amount
  @coats[cell] += Coat(amount)
}

fn Desk.pick_up(edit self, cell: CellId, grip: Int) {
  coat = Int(@coats[cell])
  amount = ((coat - @on_finger / finger_cells) * grip / 3000).clamp(0, coat)
  @coats[cell] -= Coat(amount)
  @on_finger += amount
}

// ## The putty

pub fn putty_press(center: Spot, pressure: Pressure) -> Press {
  Press { center, flat: 22, pressure }
}

// One dab of the putty. A light one cleans the ridges and leaves what's in the dents.
pub fn Desk.lift(edit self, center: Spot, pressure: Pressure) {
  // Erasing never restores a flattened dent, or changes the paper's shape in any other way.
  claim @heights == old @heights

  // It darkens nothing, and cleans only the cells that it touches.
  claim every cell in 0..cell_count {
    @coats[cell] == (old @coats)[cell]
      or (@coats[cell] < (old @coats)[cell]
        and putty_press(center, pressure).touches(@heights, cell))
  }

  claim @on_pencil == old @on_pencil and @on_finger == old @on_finger

  for contact in putty_press(center, pressure).contacts(@heights) {
    coat = Int(@coats[contact.cell])
    amount = min((coat * (contact.bite + 6)).ceil_div(260), coat)
    @coats[contact.cell] -= Coat(amount)
    @on_putty += amount
  }
}
