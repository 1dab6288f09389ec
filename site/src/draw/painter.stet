// Draws the whole scene. It holds all that's on the GPU, so a new one can be made from the Game if
// the GPU is lost.
import browser
import gpu
import graphics as g
import shading { Quad, Rgba, Vec2, black }
import ../play/game { Game }
import ../play/hand { Tool }
import ../rules/desk { Desk }
import ./finger { Finger }
import ./inking { Inked }
import ./leaving { Flight }
import ./loupe { Loupe }
import ./pad { page_size }
import ./pen { Pen }
import ./pencil { Pencil }
import ./picture { Picture }
import ./props { Prop }
import ./putty { Putty }
import ./room { Room }
import ./shapes { box, coverage }

// `roll` is how far the pencil is seen to have turned.
pub type Painter {
  picture: Picture,
  page_number: Size,
  leaving: (Picture, Flight)? = none,
  tools: List<Prop> = Tool.all.map(tool => Prop(tool)),
  roll: F32 = 0.0,
  inked: Inked = Inked(),
}

pub fn Painter.new(playing: Game) -> Painter {
  Painter {
    picture: Picture(playing.desk, playing.story.letterhead),
    page_number: playing.page_number,
  }
}

// Brings the GPU's copy of the page up to date, and moves the tools.
pub fn Painter.catch_up(edit self, edit playing: Game, seconds: F32) {
  if edit @leaving is some((_, flight)) { flight.advance(seconds) }
  if @leaving is some((_, flight)) and flight.is_over() { @leaving = none }
  if playing.page_number != @page_number {
    (@page_number, @inked) = (playing.page_number, Inked())
    @leaving = (replace(edit @picture, Picture(playing.desk, playing.story.letterhead)), Flight {})
  }

  if playing.take_changes() is some(changed) { @picture.update(playing.desk, changed) }
  if playing.draft is some(writing) { @inked.catch_up(@picture, writing) }

  // The tool that's in the hand is drawn last, so that it passes over those on the desk.
  for edit prop in @tools { prop.follow(playing.hand.pose, seconds) }
  @tools.sort_by(prop => prop.tool == playing.hand.pose.tool)
  @roll = min(@roll + seconds * 8.0, F32(playing.pencil_turns) * 2.0)
}

pub fn Painter.draw(self, canvas: HTMLCanvasElement, on: Desk, scene: Room) {
  g.Frame.new(canvas).render_to_screen(black, (edit pass) => {
    pass.camera = scene.camera
    pass.fill(pixel => pad.base_color(pixel.position_2d(), scene))
    draw_one(edit pass, Quad.rectangle(page_size / 2, page_size, 0), at => {
      lit = @picture.color_at(at, scene) * scene.light(at)
      lit.opaque() * coverage(box(at, Vec2.zero(), page_size, 3) + scene.pixel, scene.pixel)
    })

    draw_one(edit pass, pad.binding_quad(), at => pad.binding_color(at, scene))
    if @leaving is some((torn, flight)) {
      draw_one(
        edit pass,
        flight.quad(),
        at => flight.color_at(at, torn.color_at(flight.on_page(at), scene), scene),
      )
    }

    for prop in @tools { @draw_tool(edit pass, prop, on, scene) }
  })
}

pub fn Painter.draw_loupe(self, canvas: HTMLCanvasElement, playing: Game) {
  // Only the tool that's in the hand is ever lifted.
  lift = @tools.sum(prop => prop.stance().lift)
  Loupe.of(playing.desk, playing.hand.pose, lift).draw(canvas, @picture)
}

fn Painter.draw_tool(self, edit pass: g.RenderPass, prop: Prop, on: Desk, scene: Room) {
  stance = prop.stance()
  match prop.tool {
    :pencil => {
      stick = Pencil.of(on, stance, @roll)
      draw_one(edit pass, stick.quad(), at => stick.color_at(at, scene))
    }
    :finger => if stance.held > 0 {
      pointing = Finger.of(on, stance)
      draw_one(edit pass, pointing.quad(), at => pointing.color_at(at, scene))
    }
    :putty => {
      lump = Putty.of(on, stance)
      draw_one(edit pass, lump.quad(), at => lump.color_at(at, scene))
    }
    :pen => {
      ballpoint = Pen { stance }
      draw_one(edit pass, ballpoint.quad(), at => ballpoint.color_at(at, scene))
    }
  }
}

// `color` is given a place in the scene, and returns a premultiplied color.
inline fn draw_one(edit pass: g.RenderPass, quad: Quad, color: pure fn(Vec2) -> Rgba) {
  pass.draw_quads(
    gpu.Buffer.of([quad]),
    :premultiplied,
    it => it,
    (pixel, _) => color(pixel.position_2d()),
  )
}
