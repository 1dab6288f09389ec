// The page's markup. The desk is one canvas, and the style sheet lays everything else on it or
// below it.
import browser
import widgets/dialog
import widgets/shortcuts
import widgets/toasts
import widgets/tooltips
import ./cards { CaseCard, Ledger, LoupeCard }
import ./controls
import ./drafting
import ./editor { Caret }
import ./frames
import ./help { HelpButton }
import ./toolbar { Toolbar }

// The game is only told that the player has agreed to leave a page once they've said yes.
claim before controls.send(input) { input is not :leave(_, true) or dialog.confirm returned true }

view Page() {
  var keys = shortcuts.Listener()

  <main
    class="dark"
    on.keydown={if @keys.press(event, toolbar.commands) is some(chosen) { toolbar.perform(chosen) }}
  >
    <canvas
      id="desk"
      class.in-hand={not controls.is_watching}
      role="application"
      tabindex="0"
      aria-label="A notepad on a desk at night. Drag across it to shade it, or hold Shift and press the arrow keys, and the dents of earlier notes show white."
      on.mount={await frames.run(element)}
      on.keydown={controls.key_down(event)}
      on.pointerdown={controls.pointer_down(event)}
      on.pointermove={controls.pointer_move(event)}
      on.pointerup={controls.pointer_up(event)}
      on.pointercancel={controls.pointer_up(event)}
      on.lostpointercapture={controls.pointer_up(event)}
      on.wheel={controls.wheel(event)}
    ></canvas>
    <div class="stage">
      <div id="page">
        if frames.has_gpu == false {
          <p class="alert">"This page needs WebGPU."</p>
        } else if controls.is_watching {
          <p class="invitation">"Drag on the page to take over. Shade lightly."</p>
        } else if drafting.shown is some(writing) {
          <Caret writing={writing}/>
        }
      </div>
    </div>
    <Toolbar/>
    <aside>
      <header><h1>"Yesterday's Notepad"</h1><HelpButton/></header>
      <CaseCard/>
      <LoupeCard/>
      <Ledger/>
    </aside>
    <tooltips.Tooltips/>
    <toasts.ToastList/>
    <dialog.ConfirmDialog/>
  </main>
}
