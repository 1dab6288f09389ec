// The buttons under the pad, and the keys that do the same things.
import icons { Icon }
import widgets/shortcuts { Command }
import ./controls
import ./departures
import ./play/hand { Tool }
import ./report
import ./rules/desk
import ./rules/press { Pressure }

pub type Action = choose(Tool) | lighter | heavier | undo | turn_pencil | tear_off | toggle_watching

pub const commands: List<Command<Action>> = [
  Command { id: :choose(:pencil), label: "Pencil", keys: "1" },
  Command { id: :choose(:finger), label: "Finger", keys: "2" },
  Command { id: :choose(:putty), label: "Putty", keys: "3" },
  Command { id: :choose(:pen), label: "Pen, for a new mystery", keys: "4" },
  Command { id: :lighter, label: "Press lighter", keys: "[" },
  Command { id: :heavier, label: "Press harder", keys: "]" },
  Command { id: :undo, label: "Undo the last stroke", keys: "mod+z" },
  Command { id: :turn_pencil, label: "Turn the pencil", keys: "t" },
  Command { id: :tear_off, label: "Tear off the page", keys: "n" },
  Command { id: :toggle_watching, label: "Watch, or stop watching", keys: "w" },
]

pub fn perform(chosen: Action) {
  match chosen {
    :choose(:pen) => if controls.tool is not :pen { departures.leave(:fresh_sheets) }
    :choose(tool) => departures.put_pen_down(:tool(tool))
    :lighter => controls.add_pressure(-5)
    :heavier => controls.add_pressure(5)
    :undo => controls.send(:undo)
    :turn_pencil => controls.send(:turn_pencil)
    :toggle_watching => departures.put_pen_down(:ghost)
    // The sheets are meant to be torn off, and their dents stay.
    :tear_off if controls.tool is :pen => perform(:choose(:pencil))
    :tear_off => departures.leave(:next_page)
  }
}

table feel(tool: Tool, pressure: Pressure) -> Str {
  _       | 0..=19                  => "Feather"
  _       | 20..=39                 => "Light"
  _       | 40..=desk.safe_pressure => "Firm"
  :pencil | _                       => "Crushing"
  _       | _                       => "Hard"
}

pub view Toolbar() {
  <div class="toolbar">
    <div class="segmented" role="group" aria-label="Tool">
      <ToolButton tool={:pencil} tip="Shades the highest fibers" keys="1">
        <Icon name={icons.pencil}/>"Pencil"
      </ToolButton>
      <ToolButton tool={:finger} tip="Pushes graphite into the hollows" keys="2">
        <Icon name={icons.pointer}/>"Finger"
      </ToolButton>
      <ToolButton tool={:putty} tip="Lifts graphite, from the ridges first" keys="3">
        <Icon name={icons.eraser}/>"Putty"
      </ToolButton>
      <ToolButton tool={:pen} tip="Make a mystery of your own" keys="4">
        <Icon name={icons.pen_line}/>"Pen"
      </ToolButton>
    </div>
    <PressureSlider/>
    <div class="actions">
      <UndoButton/>
      <button
        class="ghost icon"
        aria-label="Turn the pencil"
        data-tip="Turn the pencil to a sharp edge"
        data-tip-keys="T"
        on.click={perform(:turn_pencil)}
      >
        <Icon name={icons.pencil_sparkles}/>
      </button>
      <button
        class="ghost icon"
        aria-label="Watch"
        aria-pressed={controls.is_watching}
        data-tip="Watch an unseen hand do the work"
        data-tip-keys="W"
        on.click={perform(:toggle_watching)}
      >
        <Icon name={icons.ghost}/>
      </button>
      <button
        class="ghost"
        aria-label="Next page"
        data-tip="Tear off this page, for another story"
        data-tip-keys="N"
        on.click={perform(:tear_off)}
      >
        <Icon name={icons.sticky_note}/><span class="roomy">"Next page"</span>
      </button>
    </div>
  </div>
}

view ToolButton(tool: Tool, tip: Str, keys: Str, children: view()) {
  <button
    aria-pressed={controls.tool == tool}
    data-tip={tip}
    data-tip-keys={keys}
    on.click={perform(:choose(tool))}
  >
    children()
  </button>
}

view UndoButton() {
  // The button is about to be disabled, so it can't keep the focus.
  fn undo() {
    perform(:undo)
    Window.focus("desk")
  }

  <button
    class="ghost icon"
    aria-label="Undo"
    disabled={not report.can_undo}
    data-tip="Undo your last stroke"
    data-tip-keys="Ctrl+Z or Cmd+Z"
    on.click={undo()}
  >
    <Icon name={icons.undo_2}/>
  </button>
}

view PressureSlider() {
  // Only the pencil can crush, so the others are safe all the way up.
  safe = if controls.tool is :pencil { desk.safe_pressure } else { 100 }

  <div class="pressure" class.crushing={controls.pressure > safe} style.--safe="{safe}%">
    <input
      type="range"
      aria-label="Pressure"
      min="0"
      max="100"
      data-tip="This tool's pressure, which the wheel changes too"
      data-tip-keys="[ ]"
      value={Int(controls.pressure)}
      on.input={controls.set_pressure(value)}
    />
    <output>{feel(controls.tool, controls.pressure)}</output>
  </div>
}
