// The pressure that each tool is set to.
import ../rules/press { Pressure }
import ./hand { Tool }

pub type Settings { pressures: [Pressure; 4] = [30; 4] }

pub fn Settings.new() -> Settings {
  claim every tool: Tool { result.pressure_of(tool) == 30 }

  Settings {}
}

pub fn Settings.pressure_of(self, tool: Tool) -> Pressure { @pressures[Int(tool)] }

pub fn Settings.set(edit self, tool: Tool, pressure: Pressure) {
  claim @pressure_of(tool) == pressure
  claim every other: Tool {
    other == tool or @pressure_of(other) == (old self).pressure_of(other)
  }

  @pressures[Int(tool)] = pressure
}
