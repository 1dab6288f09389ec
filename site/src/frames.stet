// The loop that runs once a frame: it passes input to the game, and has the painter draw it.
import browser
import gpu
import graphics
import shading { Camera2d, Vec2, vec2 }
import ./controls { Input }
import ./draw/pad { page_size }
import ./draw/painter { Painter }
import ./draw/room { Room }
import ./play/game { Game }
import ./play/hand { Pose }
import ./report

// The panels are brought up to date this many milliseconds apart.
const report_interval = 150.0

pub var has_gpu: Bool? = none

// How many times a GPU has been found, since a painter only works with the one that it was made on.
var gpus_found = 0

// A browser may take its GPU away, as after a long sleep, and then have none for a while.
task find_gpu {
  loop {
    @has_gpu = await gpu.start()
    if @has_gpu == true {
      @gpus_found += 1
      await gpu.lost()
      @has_gpu = none
    }

    await sleep(2s)
  }
}

// The game outlasts any one GPU, so that the player's shading isn't lost with it.
pub fn run(canvas: HTMLCanvasElement) {
  var playing = Game()
  loop {
    _ = await Window.next_frame()
    _ = controls.take_inputs()
    if @has_gpu == true { await run_on_this_gpu(canvas, edit playing) }
  }
}

fn run_on_this_gpu(canvas: HTMLCanvasElement, edit playing: Game) {
  this_gpu = @gpus_found
  var artist = Painter(playing), next_report = 0.0, last_frame = await Window.next_frame()
  loop {
    now = await Window.next_frame()
    if @has_gpu != true or @gpus_found != this_gpu { return }

    // A hidden tab gets no frames, so the gap is limited.
    seconds = F32(min(now - last_frame, 250.0) / 1000.0)
    last_frame = now

    graphics.resize_to_display(canvas)
    playing.hold(controls.tool, controls.pressure)
    placement = Placement.measure()
    for input in controls.take_inputs() { apply(edit playing, input, placement) }
    if now >= next_report {
      next_report = now + report_interval
      playing.examine()
      report.publish(playing)
    }

    artist.catch_up(edit playing, seconds)
    artist.draw(canvas, playing.desk, placement.room(canvas, F32(now / 1000.0)))
    loupe = document.element("canvas#loupe")
    graphics.resize_to_display(loupe)
    artist.draw_loupe(loupe, playing)
  }
}

fn apply(edit playing: Game, input: Input, placement: Placement) {
  match input {
    :tear_off => playing.tear_off()
    :turn_pencil => playing.turn_pencil()
    :point(at, is_down) => playing.move_hand(Pose {
      tool: controls.tool,
      at: placement.to_cells(at),
      pressure: controls.pressure,
      is_down,
    })
  }
}

// Where the page is in the window. The style sheet decides that, by placing an empty element.
data Placement { corner: Vec2, cells_per_pixel: F32 }

fn Placement.measure() -> Placement {
  rect = document.element("div#page").get_bounding_client_rect()
  Placement {
    corner: vec2(F32(rect.left), F32(rect.top)),
    cells_per_pixel: page_size.x / F32(max(rect.width, 1.0)),
  }
}

fn Placement.to_cells(self, in_window: Vec2) -> Vec2 { (in_window - @corner) * @cells_per_pixel }

// The canvas fills the window.
fn Placement.room(self, canvas: HTMLCanvasElement, time: F32) -> Room {
  size =
    vec2(F32(max(canvas.client_width, 1)), F32(max(canvas.client_height, 1))) * @cells_per_pixel
  Room {
    camera: Camera2d { top_left: @to_cells(Vec2.zero()), size },
    pixel: size.x / F32(max(canvas.width, 1)),
    time,
  }
}
