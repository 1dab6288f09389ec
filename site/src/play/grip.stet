// Which pointer has the tool, and how it's holding it.
import ../rules/press { Pressure }
import ./stylus

// A pointer has the tool from its press until all of its buttons are up.
pub type Grip =
  | free
  // It isn't pressing just now, so another pointer may take the tool.
  | lifted(pointer: Int)
  // A stylus that feels force has a pressure of its own, for this stroke alone.
  | down(pointer: Int, felt: Pressure?)

pub fn Grip.is_by(self, pointer: Int) -> Bool {
  (self is :lifted(holder) | :down(holder, _)) and holder == pointer
}

// Any other finger on the screen is ignored while the tool is down.
pub fn Grip.shuts_out(self, pointer: Int) -> Bool { self is :down(holder, _) and holder != pointer }

pub fn Grip.stylus_pressure(self) -> Pressure? {
  if self is :down(_, felt) { felt } else { none }
}

// The pointer that has the tool is pressing, with this force if it's a stylus.
pub fn Grip.pressed(self, pointer: Int, force: F64?) -> Grip {
  so_far = @stylus_pressure()
  :down(pointer, if force is some(now) { stylus.felt_pressure(so_far, now) } else { so_far })
}

test "a stylus's pressure lasts until it's lifted, and the next stroke starts afresh" {
  landed = Grip.lifted(1).pressed(1, 0.3)
  expect landed == :down(1, 9) and landed.pressed(1, none) == landed
  expect landed.pressed(1, 0.5) == :down(1, 25)
  expect Grip.lifted(1).pressed(1, 0.5) == :down(1, none)
}

test "only a pointer that's down shuts out the others" {
  expect Grip.down(1, none).shuts_out(2) and not Grip.down(1, none).shuts_out(1)
  expect not Grip.lifted(1).shuts_out(2) and not Grip.free.shuts_out(2)
}
