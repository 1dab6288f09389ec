// The button beside the title, and the advice that it opens.
import icons { Icon }
import widgets/dialog
import widgets/shortcuts
import ./toolbar

pub view HelpButton() {
  var is_open = false

  <button
    class="ghost icon"
    aria-label="How it works"
    data-tip="How it works"
    on.click={@is_open = true}
  >
    <Icon name={icons.circle_question_mark}/>
  </button>
  if @is_open {
    <dialog.Dialog aria-label="How it works" on.close={@is_open = false}>
      <Advice/>
      <shortcuts.Sheet commands={toolbar.commands}/>
      <footer>
        <button class="primary" on.click={@is_open = false}>"Back to the pad"</button>
      </footer>
    </dialog.Dialog>
  }
}

view Advice() {
  <h2>"How it works"</h2>
  <p>"The pages above this one are gone, but their writing dented it."</p>
  <p>
    "A light "
    <b>"pencil"</b>
    " rides on the highest fibers and leaves the dents white. The oldest notes are the shallowest, and need the lightest hand."
  </p>
  <p>
    "A " <b>"finger"</b> " pushes graphite into the dents, and " <b>"putty"</b>
    " lifts it from the ridges first. Use both, and the words turn dark on white."
  </p>
  <p>
    "Each tool keeps its own pressure. A pencil in the red flattens the paper, and nothing brings back a word that it has crushed."
  </p>
  <p>
    "The card marks a word as "
    <b>"damaged"</b>
    ", in amber, once any of its paper has been pressed down. A damaged word may or may not come up."
  </p>
  <p>
    "With the keyboard, Tab to the pad. The "
    <b>"arrow keys"</b>
    " move the tool, and holding "
    <b>"Shift"</b>
    " puts it to the paper."
  </p>
}
