// The paper, the tools and all the graphite. Other modules can only change a Desk through these
// methods, so the rules here hold whatever they do.
import ./grid { CellId, Heading, Nudge, Spot, cell_count }
import ./press { Contact, Flat, Height, Heights, Press, Pressure }

// The units of graphite in a new pencil, which would blacken the whole page twice.
pub const supply = 250_000_000

// The units of graphite on one cell. A cell that has `full_coat` can take no more.
pub type Coat = u8
pub const full_coat = 255

pub const sharpest_flat = 1
pub const bluntest_flat = 16

// Paper springs back from this much pressure, and no more.
pub const safe_pressure = 60

// No dab changes a cell that's more than this many rows or columns from its center.
pub const longest_reach = 30

// `flat` is how blunt the pencil is, and `wear` is what it has shed since it last got blunter.
pub type Desk {
  pub readonly heights: Heights,
  pub readonly coats: List<Coat>,
  pub readonly on_pencil: Size = supply,
  pub readonly on_finger: Size = 0,
  pub readonly on_putty: Size = 0,
  pub readonly flat: Flat = 7,
  wear: Size = 0,
} where coats.size == cell_count
  // Every unit of graphite is on the pencil, the paper, the finger or the putty.
  claim @on_pencil + @coats.sum(coat => Int(coat)) + @on_finger + @on_putty == supply
  // The point gets blunter as soon as it has shed enough, up to a limit.
  claim @flat == bluntest_flat or (@flat < bluntest_flat and @wear < wear_to_widen(@flat))
  claim @wear + @on_pencil <= supply
  claim every pub method { @can_follow(old self) }

pub fn Desk.new(take heights: Heights) -> Desk {
  Desk { heights, coats: List.filled(cell_count, 0) }
}

pub fn Desk.on_paper(self) -> Int {
  claim result == @coats.sum(coat => Int(coat))

  supply - @on_pencil - @on_finger - @on_putty
}

pub spec fn Desk.is_same_at(self, before: Desk, cell: CellId) -> Bool {
  @coats[cell] == before.coats[cell] and @heights[cell] == before.heights[cell]
}

pub spec fn Desk.differs_only_near(self, before: Desk, center: Spot) -> Bool {
  every cell in 0..cell_count {
    center.is_in_reach(longest_reach, cell) or @is_same_at(before, cell)
  }
}

// Nothing that's been pressed down comes back up, and no graphite goes back on the pencil.
pub spec fn Desk.can_follow(self, before: Desk) -> Bool {
  @on_pencil <= before.on_pencil and press.is_no_higher(@heights, before.heights)
}

// ## The pencil

pub fn Desk.pencil_press(self, center: Spot, pressure: Pressure) -> Press {
  Press { center, flat: @flat, pressure }
}

// One dab of the pencil. A stroke is a row of these.
pub fn Desk.shade(edit self, center: Spot, heading: Heading, pressure: Pressure) {
  spec tip = old @pencil_press(center, pressure)

  // The tip marks only the cells that are high enough to touch it, and crushes no others.
  claim every cell in 0..cell_count {
    tip.touches(old @heights, cell)
      or (@coats[cell] == (old @coats)[cell] and @heights[cell] == (old @heights)[cell])
  }

  // So the tip never dirties a dent that it's lying across, if that's deeper than it sinks.
  claim every dent in 0..cell_count {
    every ridge in 0..cell_count {
      if center.is_within(old @flat, dent)
          and center.is_within(old @flat, ridge)
          and Int((old @heights)[ridge]) - Int((old @heights)[dent]) >= press.sink(pressure) {
        @coats[dent] == (old @coats)[dent]
      }
    }
  }

  // It marks every cell that it touches and that has room, unless it runs out.
  claim every cell in 0..cell_count {
    if tip.touches(old @heights, cell) and (old @coats)[cell] < full_coat and @on_pencil > 0 {
      @coats[cell] > (old @coats)[cell]
    }
  }

  // A light hand does no damage, and a heavy one crushes all that it touches.
  claim if pressure <= safe_pressure { @heights == old @heights }
  claim every cell in 0..cell_count {
    if pressure > safe_pressure and tip.touches(old @heights, cell) {
      @heights[cell] == crushed((old @heights)[cell], pressure)
    }
  }

  // No fiber can shelter another that's under the flat from a heavy hand.
  claim every cell in 0..cell_count {
    if pressure > safe_pressure and center.is_within(old @flat, cell) {
      @heights[cell] == crushed((old @heights)[cell], pressure)
    }
  }

  // The tip wears by just what it sheds.
  claim @shed_since_sharp() == old @shed_since_sharp() + (old @on_pencil - @on_pencil)
  claim @flat >= old @flat and @on_finger == old @on_finger and @on_putty == old @on_putty
  claim @differs_only_near(old self, center)

  proof grid.disc_fits_its_square(center, @flat + press.bevel)
  contacts = @pencil_press(center, pressure).contacts(@heights)
  before = @on_pencil
  @shed(contacts, center, heading)
  @wear_down(before - @on_pencil)
  if pressure > safe_pressure { crush(edit @heights, contacts, pressure) }
}

// The height that a heavy hand presses the paper down to, which falls from 217 microns at a
// pressure of 61 to 100 microns at a pressure of 100. `crush` works this out for itself, so that a
// slip in either one fails the proof.
spec fn crushed_level(pressure: Int) -> Int { 400 - 3 * pressure }

// What a heavy dab leaves of a fiber: three quarters of its height above that level.
pub spec fn crushed(height: Int, pressure: Int) -> Int {
  level = crushed_level(pressure)
  if height <= level { height } else { level + (height - level) * 3 / 4 }
}

// The graphite that a sharp point has to shed to be worn this far.
pub spec fn Desk.shed_since_sharp(self) -> Int {
  range_list(sharpest_flat, @flat).sum(flat => 5000 * flat * flat) + @wear
}

// A lead has soft and gritty veins, which draw streaks along a stroke. Each lane of the tip has one
// of these, and others come to the surface as it wears.
type Softness = Int where 1 <= it <= 20
const veins: [Softness; 16] = [3, 12, 18, 5, 2, 9, 7, 20, 11, 3, 1, 6, 15, 4, 10, 2]

// A fiber scrapes off more the further it stands into the tip, and less as it fills up.
fn Desk.shed(edit self, contacts: [Contact], center: Spot, heading: Heading) {
  spec before = old @coats

  claim every cell in 0..cell_count {
    @coats[cell] == before[cell] or any contact in contacts { contact.cell == cell }
  }

  claim every contact in contacts {
    if before[contact.cell] < full_coat and @on_pencil > 0 {
      @coats[contact.cell] > before[contact.cell]
    }
  }

  for at, contact in contacts {
    invariant every cell in 0..cell_count { @coats[cell] >= before[cell] }
    invariant every done in contacts[..at] {
      if before[done.cell] < full_coat and @on_pencil > 0 { @coats[done.cell] > before[done.cell] }
    }

    room = full_coat - Int(@coats[contact.cell])
    softness = veins[(center.lane(heading, contact.cell).floor_div(2) + @flat * 5).floor_mod(16)]
    scraped = min((contact.bite * softness * room).ceil_div(7000), room)
    amount = min(scraped, @on_pencil)
    @coats[contact.cell] += Coat(amount)
    @on_pencil -= amount
  }
}

// The point is a cone, so a wider flat takes more wear to widen further.
fn wear_to_widen(flat: Flat) -> Int { 5000 * flat * flat }

fn Desk.wear_down(edit self, amount: Size) {
  proved require @wear + amount + @on_pencil <= supply

  claim @shed_since_sharp() == old @shed_since_sharp() + amount

  @wear += amount
  while @wear >= wear_to_widen(@flat) and @flat < bluntest_flat {
    @wear -= wear_to_widen(@flat)
    @flat += 1
  }
}

// Rolling the pencil brings the sharp rim of its flat down on the paper. A sharpener would leave
// graphite in its shavings, and this loses none.
pub fn Desk.turn_pencil(edit self) {
  claim identical(self, Desk { ..old self, flat: sharpest_flat, wear: 0 })

  (@flat, @wear) = (sharpest_flat, 0)
}

// Each dab takes the fibers a quarter of the way down to the height that can bear the pressure.
// That is never so low that firm putty can't reach it.
fn crush(edit heights: Heights, contacts: [Contact], pressure: Pressure) {
  proved require every later in 0..contacts.size {
    every earlier in 0..later { contacts[earlier].cell < contacts[later].cell }
  }

  claim every contact in contacts {
    heights[contact.cell] == crushed((old heights)[contact.cell], pressure)
  }

  claim every cell in 0..cell_count {
    heights[cell] == (old heights)[cell] or any contact in contacts { contact.cell == cell }
  }

  bearable = 220 - (pressure - safe_pressure) * 3
  for contact in contacts {
    excess = Int(heights[contact.cell]) - bearable
    if excess > 0 { heights[contact.cell] -= Height(excess.ceil_div(4)) }
  }
}

// ## The finger

pub const finger_radius = 26

// Skin holds about as much graphite as this many cells do.
pub const finger_cells = 2500

// The finger is promised to darken a hollow this near its middle, whose ridge has this many more
// units of graphite.
const fed_radius = 20
const fed_lead = 80

// The proof of that rests on these, which follow from the sums in `smudge` and `pick_up`. The grip
// is firmest in the middle at full pressure, 507, so the finger may pick up 43 units from the ridge
// before the hollow's turn comes. That leaves a lead of 37. At no pressure the hollow is still
// under a grip of 34, and 37 * 34 is over the 1,000 that `push_downhill` needs to move one unit.
const firmest_grip = (20 + 100) * finger_radius * finger_radius / 160
const most_picked_up = full_coat * firmest_grip / 3000
const least_lead = fed_lead - most_picked_up
const lightest_fed_grip = 20 * (finger_radius * finger_radius - fed_radius * fed_radius) / 160

expect (firmest_grip, most_picked_up, least_lead, lightest_fed_grip) == (507, 43, 37, 34)

// One dab of a finger that's moving the way of `nudge`.
pub fn Desk.smudge(edit self, center: Spot, nudge: Nudge, pressure: Pressure) {
  // A cell only gets darker if it's under the finger, and lower than a cell just behind it.
  claim every cell in 0..cell_count {
    if @coats[cell] > (old @coats)[cell] {
      center.is_within(finger_radius, cell) and @heights[cell] < @heights[nudge.source(cell)]
    }
  }

  // A cell only gets lighter if it's under the finger, or just behind a lower one that is.
  claim every cell in 0..cell_count {
    if @coats[cell] < (old @coats)[cell] {
      center.is_within(finger_radius, cell) or any hollow in 0..cell_count {
        center.is_within(finger_radius, hollow)
          and nudge.source(hollow) == cell
          and @heights[hollow] < @heights[cell]
      }
    }
  }

  // However lightly it presses, it darkens each hollow that it has graphite to push into.
  claim every cell in 0..cell_count {
    if (old self).is_fed(center, nudge, cell) { @coats[cell] > (old @coats)[cell] }
  }

  claim @heights == old @heights and @on_pencil == old @on_pencil and @on_putty == old @on_putty
  claim @flat == old @flat and @shed_since_sharp() == old @shed_since_sharp()
  claim @differs_only_near(old self, center)

  proof grid.disc_fits_its_square(center, finger_radius)
  cells = center.cells_within(finger_radius)
  for at, cell in cells {
    // Until a hollow's turn comes, its ridge can only lose what the finger picks up from it.
    invariant every hollow in 0..cell_count {
      if (old self).is_fed(center, nudge, hollow) {
        ridge = nudge.source(hollow)
        if cells[..at].has(hollow) {
          @coats[hollow] > (old @coats)[hollow]
        } else {
          @coats[hollow] == (old @coats)[hollow]
            and @coats[ridge]
              >= Int((old @coats)[ridge]) - if cells[..at].has(ridge) { most_picked_up } else { 0 }
        }
      }
    }

    prove every hollow in 0..cell_count {
      if nudge.source(hollow) == nudge.source(cell) {
        hollow == cell or grid.is_on_edge(nudge.source(hollow))
      }
    }

    // A fingertip is round, so it bears hardest in the middle.
    grip = (20 + pressure) * (finger_radius * finger_radius - center.distance_squared(cell)) / 160
    source = nudge.source(cell)
    if @heights[cell] < @heights[source] {
      @push_downhill(source, cell, grip)
      @soil(cell, grip)
    } else {
      @pick_up(cell, grip)
    }
  }
}

// Whether the cell is near the middle of the finger, at the bottom of a slope whose top is darker
// by `fed_lead`. The page's edge is left out, since many cells may draw on one that's there.
pub spec fn Desk.is_fed(self, center: Spot, nudge: Nudge, hollow: CellId) -> Bool {
  ridge = nudge.source(hollow)
  center.is_within(fed_radius, hollow)
    and not grid.is_on_edge(ridge)
    and @heights[hollow] < @heights[ridge]
    and @coats[ridge] >= @coats[hollow] + fed_lead
    and every next in 0..cell_count {
      nudge.source(next) != hollow or @heights[next] >= @heights[hollow]
    }
}

// Graphite runs like a thick liquid, so it stops once a hollow is darker by enough for its depth.
fn Desk.push_downhill(edit self, from: CellId, to: CellId, grip: Int) {
  claim if grip >= lightest_fed_grip
      and @heights[to] < @heights[from]
      and (old @coats)[from] >= (old @coats)[to] + least_lead {
    @coats[to] > (old @coats)[to]
  }

  if from == to { return }
  drop = Int(@heights[from]) - Int(@heights[to])
  head = Int(@coats[from]) - Int(@coats[to]) + drop * 2
  movable = min(Int(@coats[from]), full_coat - Int(@coats[to]))
  amount = (min(head, movable) * grip / 1000).clamp(0, movable)
  @coats[from] -= Coat(amount)
  @coats[to] += Coat(amount)
}

// A dirty finger leaves some of its graphite in a hollow that's cleaner than it is.
fn Desk.soil(edit self, cell: CellId, grip: Int) {
  coat = Int(@coats[cell])
  movable = min(@on_finger, full_coat - coat)
  amount = ((@on_finger / finger_cells - coat) * grip / 3000).clamp(0, movable)
  @on_finger -= amount
  @coats[cell] += Coat(amount)
}

fn Desk.pick_up(edit self, cell: CellId, grip: Int) {
  claim if 0 <= grip <= firmest_grip { @coats[cell] >= (old @coats)[cell] - most_picked_up }

  coat = Int(@coats[cell])
  amount = ((coat - @on_finger / finger_cells) * grip / 3000).clamp(0, coat)
  @coats[cell] -= Coat(amount)
  @on_finger += amount
}

// ## The putty

pub fn putty_press(center: Spot, pressure: Pressure) -> Press {
  Press { center, flat: 22, pressure }
}

// One dab of the putty. A light one cleans the ridges and leaves what's in the dents.
pub fn Desk.lift(edit self, center: Spot, pressure: Pressure) {
  // Erasing never restores a flattened dent, or changes the paper's shape in any other way.
  claim @heights == old @heights

  // It darkens nothing, and cleans only the cells that it touches.
  claim every cell in 0..cell_count {
    @coats[cell] == (old @coats)[cell]
      or (@coats[cell] < (old @coats)[cell]
        and putty_press(center, pressure).touches(@heights, cell))
  }

  // It takes some graphite from every cell that it touches and that has any.
  claim every cell in 0..cell_count {
    if putty_press(center, pressure).touches(@heights, cell) and (old @coats)[cell] > 0 {
      @coats[cell] < (old @coats)[cell]
    }
  }

  // Pressed hard, it reaches as deep as a pencil can crush.
  claim every cell in 0..cell_count {
    if pressure == 100
        and center.is_within(22, cell)
        and @heights[cell] >= 100
        and (old @coats)[cell] > 0 {
      @coats[cell] < (old @coats)[cell]
    }
  }

  claim @on_pencil == old @on_pencil and @on_finger == old @on_finger
  claim @flat == old @flat and @shed_since_sharp() == old @shed_since_sharp()
  claim @differs_only_near(old self, center)

  for contact in putty_press(center, pressure).contacts(@heights) {
    coat = Int(@coats[contact.cell])
    amount = min((coat * (contact.bite + 6)).ceil_div(260), coat)
    @coats[contact.cell] -= Coat(amount)
    @on_putty += amount
  }
}

// ## Undoing

// Puts the graphite back as it was on an earlier desk. A pencil can't be mended, so what it has
// shed since then goes onto the putty.
pub fn Desk.take_back(edit self, earlier: Desk) {
  proved require @on_pencil <= earlier.on_pencil

  claim @has_taken_back(old self, earlier)

  @coats = earlier.coats
  @on_finger = earlier.on_finger
  @on_putty = earlier.on_putty + (earlier.on_pencil - @on_pencil)
}

// Nothing else differs from `before`, so the tip stays worn, and crushed paper stays crushed.
pub spec fn Desk.has_taken_back(self, before: Desk, earlier: Desk) -> Bool {
  @coats == earlier.coats
    and @on_finger == earlier.on_finger
    and @on_putty == earlier.on_putty + (earlier.on_pencil - before.on_pencil)
    and (@on_pencil, @flat, @wear) == (before.on_pencil, before.flat, before.wear)
    and @heights == before.heights
}

// ## Only here for its claim
//
// No tool calls this. A claim can only speak of one call, and this one is about many dabs.

// Heavy pressure flattens a dent: after 16 dabs, all that's under the flat is level, apart from
// what was lower still.
pub fn Desk.bear_down(edit self, center: Spot, heading: Heading, pressure: Pressure) {
  require pressure > safe_pressure

  claim every cell in 0..cell_count {
    if center.is_within(old @flat, cell) {
      @heights[cell] == min(Int((old @heights)[cell]), crushed_level(pressure))
    }
  }

  for dab in 0..16 {
    invariant @flat >= old @flat
    invariant every cell in 0..cell_count {
      if center.is_within(old @flat, cell) {
        min(Int((old @heights)[cell]), crushed_level(pressure)) <= @heights[cell]
          and @heights[cell]
            <= min(Int((old @heights)[cell]), crushed_level(pressure) + most_excess(dab))
      }
    }

    @shade(center, heading, pressure)
  }
}

// How far a fiber can still stand above its level, after this many heavy dabs. It starts at most
// 255 - 100 above, and each dab leaves three quarters of that, rounded down.
spec fn most_excess(dabs: Int) -> Int {
  [155, 116, 87, 65, 48, 36, 27, 20, 15, 11, 8, 6, 4, 3, 2, 1].get(dabs) else 0
}
