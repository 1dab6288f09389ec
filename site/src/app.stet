// The page's markup. The desk is one canvas that fills the window, and everything else lies on top.
import browser
import ./controls
import ./frames

view Page() {
  <main>
    <canvas
      id="desk"
      role="img"
      aria-label="A notepad on a desk at night. Drag across it to shade it, and the dents of earlier notes show white."
      on.mount={await frames.run(element)}
      on.pointerdown={controls.pointer_down(event)}
      on.pointermove={controls.pointer_move(event)}
      on.pointerup={controls.pointer_up(event)}
      on.pointercancel={controls.pointer_up(event)}
    ></canvas>
    <div class="stage">
      <div id="page">
        if frames.has_gpu == false { <p class="alert">"This page needs WebGPU."</p> }
      </div>
    </div>
  </main>
}
