// How hard a stylus presses the tool.
import ../rules/desk { safe_pressure }
import ../rules/press { Pressure }

// The browser gives a force from 0.0 to 1.0. Squaring it gives most of its range to a light touch.
pub fn pressure_for(force: F64) -> Pressure {
  claim if 0.0 <= force <= 0.78 { result <= safe_pressure }
  claim if 0.79 <= force <= 1.0 { result > safe_pressure }

  (force * force * 100.0).to_int_clamped(0, 100)
}

// A stylus that can't feel any force reports 0.5.
test pressure_for {
  0.0  => 0
  0.5  => 25
  0.78 => 60
  0.79 => 62
  1.0  => 100
  1.5  => 100
}
