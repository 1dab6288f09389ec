// Draws the whole scene. It holds all that's on the GPU, so a new one can be made from the Game if
// the GPU is lost.
import browser
import gpu
import graphics as g
import shading { Quad, Rgba, Vec2, black }
import ../play/game { Game }
import ./pad { page_size }
import ./room { Room }
import ./shapes { box, coverage }
import ./sheet { Sheet }

pub type Painter { sheet: Sheet }

pub fn Painter.new(playing: Game) -> Painter {
  Painter { sheet: Sheet(playing.desk, playing.story.letterhead) }
}

// Brings the GPU's copy of the page up to date.
pub fn Painter.catch_up(edit self, edit playing: Game) {
  if playing.take_changes() is some(changed) { @sheet.update(playing.desk, changed) }
}

pub fn Painter.draw(self, canvas: HTMLCanvasElement, scene: Room) {
  g.Frame.new(canvas).render_to_screen(black, (edit pass) => {
    pass.camera = scene.camera
    pass.fill(pixel => pad.base_color(pixel.position_2d(), scene))
    draw_one(edit pass, Quad.rectangle(page_size / 2, page_size, 0), at => {
      lit = @sheet.color_at(at, scene) * scene.light(at)
      lit.opaque() * coverage(box(at, Vec2.zero(), page_size, 3) + scene.pixel, scene.pixel)
    })

    draw_one(edit pass, pad.binding_quad(), at => pad.binding_color(at, scene))
  })
}

// `color` is given a place in the scene, and returns a premultiplied color.
inline fn draw_one(edit pass: g.RenderPass, quad: Quad, color: pure fn(Vec2) -> Rgba) {
  pass.draw_quads(
    gpu.Buffer.of([quad]),
    :premultiplied,
    it => it,
    (pixel, _) => color(pixel.position_2d()),
  )
}
