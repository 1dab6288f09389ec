// The fields on the card while the player has the pen.
import icons { Icon }
import widgets/dialog
import widgets/tabs
import ./drafting { revise }
import ./play/draft { Draft }
import ./rules/grid { Spot, columns, rows }
import ./writing/mystery { most_sheets }
import ./writing/typing { Field }

pub view Editor(writing: Draft) {
  count = writing.manuscript.sheets.size

  <div class="editor">
    <div class="sheets">
      <tabs.Tabs
        id="sheets"
        aria-label="Sheets"
        items={List.filled_by(count, number => Size(number))}
        selected={writing.showing}
        on.select={revise(:show(value))}
      >
        view label(number) { <span class="sr-only">"Sheet "</span> "{number + 1}" }
      </tabs.Tabs>
      <button aria-label="Add a sheet" disabled={count == most_sheets} on.click={add_sheet()}>
        <Icon name={icons.plus}/>"Add"
      </button>
      <button aria-label="Clear this sheet" on.click={clear_sheet()}>"Clear"</button>
    </div>
    // The browser keeps its own history of a field's typing, so each sheet needs new fields.
    <tabs.Panel key={writing.showing} id="sheets" class="fields">
      <Typed writing={writing} field={:note} hint="Type a note"/>
      <NoteStart start={writing.sheet().start}/>
      <Typed writing={writing} field={:caption} hint={mystery.wording_for(:caption)}/>
    </tabs.Panel>
    for field in [Field.title, Field.setting, Field.ending] {
      <Typed writing={writing} field={field} hint={mystery.wording_for(field)}/>
    }
  </div>
}

fn add_sheet() {
  revise(:add_sheet)
  drafting.focus_note()
}

action clear_sheet() {
  skip if running

  detail = "Its ink, its caption and its note will be gone."
  if await dialog.confirm("Clear this sheet?", detail: detail, accept: "Clear it") {
    revise(:clear_sheet)
    drafting.focus_note()
  }
}

view Typed(writing: Draft, field: Field, hint: Str) {
  live refusal = writing.refusal(field, writing.sheet())

  <div class="typed">
    <label for={field.name}>{field.label}</label>
    <textarea
      id={field.name}
      rows="1"
      autocomplete="off"
      placeholder={hint}
      aria-invalid={@refusal is not none}
      aria-describedby="refusal-{field.name}"
      value={writing.manuscript.text_in(field, writing.sheet())}
      on.input={revise(:retype(field, value))}
      on.keydown.enter.prevent={}
    ></textarea>
    <p id="refusal-{field.name}" class="refusal" aria-live="polite">
      if @refusal is some(refusal) { {refusal.reason(field)} }
    </p>
  </div>
}

view NoteStart(start: Spot) {
  <div class="start" role="group" aria-label="Where the note starts">
    <label>
      <span>"Across"</span>
      <input
        type="number"
        min="0"
        max={columns - 1}
        value={Int(start.x)}
        on.change={revise(:place_note(Spot.nearest(value, start.y)))}
      />
    </label>
    <label>
      <span>"Down"</span>
      <input
        type="number"
        min="0"
        max={rows - 1}
        value={Int(start.y)}
        on.change={revise(:place_note(Spot.nearest(start.x, value)))}
      />
    </label>
    <button
      class="icon"
      aria-label="Place the note"
      aria-pressed={drafting.is_placing}
      data-tip="Choose on the page where the note starts"
      on.click={drafting.toggle_placing()}
    >
      <Icon name={icons.locate_fixed}/>
    </button>
  </div>
}

// It stands on the page where the note starts, until there's a note to show that.
pub view Caret(writing: Draft) {
  start = writing.sheet().start

  if drafting.is_placing {
    <p class="invitation" role="status">"Press where the note should start."</p>
  }
  if drafting.is_placing or writing.sheet().note.is_blank() {
    <span
      class="caret"
      style.left="{F64(start.x) * 100.0 / F64(columns)}%"
      style.top="{F64(start.y) * 100.0 / F64(rows)}%"
    ></span>
  }
}
