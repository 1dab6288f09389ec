// How hard a stylus presses the tool.
import ../rules/desk { safe_pressure }
import ../rules/press { Pressure }

// A stylus that can't feel any force always reports this.
const unfelt_force = 0.5

// The pressure that a stylus sets by its force, given what it set last in this stroke. That's none
// until it has shown that it can feel force.
pub fn felt_pressure(so_far: Pressure?, force: F64) -> Pressure? {
  claim (result is none) == (so_far is none and force == 0.5)
  claim if result is some(pressure) { pressure == pressure_for(force) }

  if so_far is none and force == unfelt_force { none } else { pressure_for(force) }
}

test felt_pressure {
  none, 0.5    => none
  none, 0.3    => some(9)
  none, 0.0    => some(0)
  some(9), 0.5 => some(25)
}

// The browser gives a force from 0.0 to 1.0. Squaring it gives most of its range to a light touch.
fn pressure_for(force: F64) -> Pressure {
  claim if 0.0 <= force <= 0.78 { result <= safe_pressure }
  claim if 0.79 <= force <= 1.0 { result > safe_pressure }

  (force * force * 100.0).to_int_clamped(0, 100)
}

test pressure_for {
  0.0  => 0
  0.5  => 25
  0.78 => 60
  0.79 => 62
  1.0  => 100
  1.5  => 100
}
