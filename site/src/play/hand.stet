// Turns the movements of a hand into dabs of its tool.
import shading { Vec2, direction, random, vec2 }
import ../rules/desk { Desk, longest_reach }
import ../rules/grid { CellId, Heading, Nudge, cell_count, columns, rows }
import ../rules/press { Pressure }
import ../writing/paper { spot_at }
import ./region { Region }

pub type Tool = pencil | finger | putty | pen

// What a hand is doing at one moment. `at` is in cells, and may be off the page.
pub data Pose {
  tool: Tool = :pencil,
  at: Vec2,
  pressure: Pressure = 30,
  is_down: Bool = false,
  is_ghostly: Bool = false,
}

// `until_dab` is how much further the tool has to travel before its next dab, and `hardest` is the
// highest pressure that it has had since it landed or last moved. `changed` covers all the dabs
// and undos since it was last taken.
pub type Hand {
  pub readonly pose: Pose = Pose { at: vec2(400, 300) },
  until_dab: F32 = 0.0,
  hardest: Pressure = 0,
  dabs: u16 = 0,
  pub readonly changed: Region? = none,
}

pub fn Hand.new() -> Hand { Hand {} }

pub fn Hand.take_changes(edit self) -> Region? { @changed.take() }

pub fn Hand.report_whole_page(edit self) { @changed = region.whole_page }

pub spec fn Hand.will_report(self, cell: CellId) -> Bool {
  @changed is some(region) and region.has(cell)
}

// Whether it will report each cell that it would have before, and each that has changed since.
pub spec fn Hand.has_kept_track(self, on: Desk, before: Hand, was_on: Desk) -> Bool {
  every cell in 0..cell_count {
    @will_report(cell) or (not before.will_report(cell) and on.is_same_at(was_on, cell))
  }
}

pub spec fn Pose.can_crush(self) -> Bool {
  @is_down and @tool is :pencil and @pressure > desk.safe_pressure
}

// Whether the change is one that this pose's tool could have made.
spec fn Pose.accounts_for(self, on: Desk, before: Desk) -> Bool {
  on.can_follow(before)
    and (@can_crush() or on.heights == before.heights)
    and (@tool is :pencil or on.on_pencil == before.on_pencil)
    and (@tool is :finger or on.on_finger == before.on_finger)
    and (@tool is :putty or on.on_putty == before.on_putty)
}

pub fn is_on_page(at: Vec2) -> Bool { 0 <= at.x < F32(columns) and 0 <= at.y < F32(rows) }

// A stylus is never held quite still, so a tool hasn't moved until it's over another cell.
fn Pose.has_stayed(self, from: Pose) -> Bool {
  from.is_down and from.tool == @tool and from.at.map(shading.round) == @at.map(shading.round)
}

// Dabs are spaced by distance, so a stroke leaves the same mark however quickly it's made. A tool
// that stays in one place dabs each time that it's pressed harder than before.
pub fn Hand.move(edit self, edit on: Desk, to: Pose) {
  claim identical(@pose, to) and to.accounts_for(on, old on)
  claim if not to.is_down or to.tool is :pen { identical(on, old on) }
  claim @has_kept_track(on, old self, old on)

  spec has_stayed = to.is_down and to.tool is not :pen and to.has_stayed(old @pose)
  claim if to.is_down and to.tool is not :pen {
    @hardest == if has_stayed { max(old @hardest, to.pressure) } else { to.pressure }
  }

  // A tool that's held still does nothing until it's pressed harder, and then a pencil in the red
  // crushes just as one dab does.
  spec is_still = has_stayed and to.at == old @pose.at
  spec under_tip = spot_at(to.at).cell()
  claim if is_still and to.pressure <= old @hardest { identical(on, old on) }
  claim if is_still and to.pressure > old @hardest and to.can_crush() and is_on_page(to.at) {
    on.heights[under_tip] == desk.crushed((old on.heights)[under_tip], to.pressure)
  }

  from = replace(edit @pose, to)
  if not to.is_down or to.tool is :pen { return }
  if not to.has_stayed(from) {
    @hardest = to.pressure
  } else if to.pressure > @hardest {
    @hardest = to.pressure
    @dab(edit on, to.at, vec2(1, 0))
  }

  if not from.is_down or from.tool != to.tool {
    @dab(edit on, to.at, vec2(1, 0))
    @until_dab = @spacing(on)
    return
  }

  if to.at == from.at { return }
  span = to.at - from.at
  heading = span.normalize_or_zero()
  while @until_dab < span.length() {
    @dab(edit on, from.at + heading * @until_dab, heading)
    @until_dab += @spacing(on)
  }

  @until_dab -= span.length()
}

// Each cell in a stroke's path gets about the same number of dabs, whatever the tool's size.
fn Hand.spacing(self, on: Desk) -> F32 {
  if @pose.tool is :pencil { F32(1 + on.flat / 5) } else { 5.0 }
}

fn Hand.dab(edit self, edit on: Desk, at: Vec2, heading: Vec2) {
  proved require @pose.is_down and @pose.tool is not :pen

  claim identical(@pose, old @pose) and @pose.accounts_for(on, old on)
  claim @has_kept_track(on, old self, old on)

  if not is_on_page(at) { return }
  center = spot_at(at)
  @dabs = @dabs +% 1
  match @pose.tool {
    :pencil => on.shade(center, rounded(heading), @pose.pressure)
    :finger => on.smudge(center, @nudge_along(heading), @pose.pressure)
    :putty => on.lift(center, @pose.pressure)
    :pen => never
  }

  touched = Region.around(center, longest_reach)
  @changed = @changed?.joined(touched) else touched
}

fn rounded(heading: Vec2) -> Heading {
  scaled = (heading * 16).map(shading.round)
  Heading { across: scaled.x.to_int_clamped(-16, 16), down: scaled.y.to_int_clamped(-16, 16) }
}

// The ridges of a fingerprint push a little differently at each dab, which blends the grain.
fn Hand.nudge_along(self, heading: Vec2) -> Nudge {
  push = heading * 1.6 + direction(random(Int(@dabs)) * 6.283) * 1.6
  Nudge { across: push.x.round().to_int_clamped(-3, 3), down: push.y.round().to_int_clamped(-3, 3) }
}
