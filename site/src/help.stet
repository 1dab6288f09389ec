// The button beside the title, and the advice that it opens.
import icons { Icon }
import widgets/dialog
import widgets/shortcuts
import ./toolbar

pub view HelpButton() {
  var is_open = false

  <button
    class="ghost icon"
    aria-label="How it works"
    data-tip="How it works"
    on.click={@is_open = true}
  >
    <Icon name={icons.circle_question_mark}/>
  </button>
  if @is_open {
    <dialog.Dialog aria-label="How it works" on.close={@is_open = false}>
      <Advice/>
      <shortcuts.Sheet commands={toolbar.commands}/>
      <footer>
        <button class="primary" on.click={@is_open = false}>"Back to the pad"</button>
      </footer>
    </dialog.Dialog>
  }
}

view Advice() {
  // The focus starts here, so that the advice opens at its top.
  <h2 tabindex="-1" autofocus>"How it works"</h2>
  <p>"The pages above this one are gone, but their writing dented it."</p>
  <p>
    "A light "
    <b>"pencil"</b>
    " rides on the highest fibers and leaves the dents white. The oldest notes are the shallowest, and need the lightest hand."
  </p>
  <p>
    "A " <b>"finger"</b> " pushes graphite into the dents, and " <b>"putty"</b>
    " lifts it from the ridges first. Use both, and the words turn dark on white."
  </p>
  <p>
    "Each tool keeps its own pressure. A pencil in the red flattens the paper, and nothing brings back a word that it has crushed."
  </p>
  <p>
    "The card marks a word as "
    <b>"damaged"</b>
    ", in amber, once any of its paper has been pressed down. A damaged word may or may not come up."
  </p>
  <p>
    <b>"Undo"</b>
    ", or Ctrl+Z or Cmd+Z, takes back your last stroke of any tool. What the pencil shed goes onto the putty, and the card keeps its words. Crushed paper stays crushed."
  </p>
  <p>
    "With the keyboard, Tab to the pad. The "
    <b>"arrow keys"</b>
    " move the tool, and holding "
    <b>"Shift"</b>
    " puts it to the paper."
  </p>
  <h3>"A mystery of your own"</h3>
  <p>
    "The "
    <b>"pen"</b>
    " starts a mystery of up to five sheets. Each can hold a drawing, with a caption, and a typed note. Set where the note starts with Across and Down, or press the target beside them and then the page. The first sheet leaves the faintest dents."
  </p>
  <p>
    "Pick up another tool to tear the sheets off, and try it. Words that lie under other lines may not come up. "
    <b>"Edit"</b>
    " takes you back to your sheets."
  </p>
  <p>
    <b>"Copy link"</b>
    " gives a link that opens the same page for a friend, with none of your shading. The whole mystery is in the link, and nothing is saved, so copy it before you leave. Its words can't be read at a glance, but they aren't secret."
  </p>
}
