// The loop that runs once a frame: it passes input to the game, and has the painter draw it.
import browser
import gpu
import graphics
import ./arrivals
import ./controls
import ./departures
import ./drafting
import ./draw/painter { Painter }
import ./placement { Placement }
import ./play/game { Game }
import ./play/ghost { Ghost }
import ./play/hand { Pose }
import ./play/turn { Input, Turn }
import ./report
import ./sharing

// The ghost has been at work for this many seconds when the page opens.
const head_start: F32 = 5.2

// The panels are brought up to date this many milliseconds apart.
const report_interval = 150.0

pub var has_gpu: Bool? = none

// How many times a GPU has been found, since a painter only works with the one that it was made on.
var gpus_found = 0

// A browser may take its GPU away, as after a long sleep, and then have none for a while.
task find_gpu {
  loop {
    @has_gpu = await gpu.start()
    if @has_gpu == true {
      @gpus_found += 1
      await gpu.lost()
      @has_gpu = none
    }

    await sleep(2s)
  }
}

// The game outlasts any one GPU, so that the player's shading isn't lost with it.
pub fn run(canvas: HTMLCanvasElement) {
  var playing = arrivals.first_page(), helper: Ghost? = none
  if controls.is_watching {
    take_turn(edit playing, edit helper, head_start, Placement.measure())
  }

  loop {
    _ = await Window.next_frame()
    controls.drop_inputs_needing_gpu()
    report.withhold_undo()
    playing.lift_hand()
    if @has_gpu == true { await run_on_this_gpu(canvas, edit playing, edit helper) }
  }
}

fn run_on_this_gpu(canvas: HTMLCanvasElement, edit playing: Game, edit helper: Ghost?) {
  this_gpu = @gpus_found
  var artist = Painter(playing), next_report = 0.0, last_frame = await Window.next_frame()
  var page_shown: Size? = none
  loop {
    now = await Window.next_frame()
    if @has_gpu != true or @gpus_found != this_gpu { return }

    // A hidden tab gets no frames, so the gap is limited.
    seconds = F32(min(now - last_frame, 250.0) / 1000.0)
    last_frame = now
    place = Placement.measure()
    take_turn(edit playing, edit helper, seconds, place)
    report.follow_hand(playing)
    if page_shown != playing.page_number {
      drafting.open(copy playing.draft, playing.page_number)
      sharing.offer_page(playing)
      arrivals.follow_page(playing)
      (page_shown, next_report) = (playing.page_number, now)
    }

    if now >= next_report {
      next_report = now + report_interval
      playing.examine()
      report.publish(playing)
    }

    loupe = document.element("canvas#loupe")
    graphics.resize_to_display(canvas)
    graphics.resize_to_display(loupe)
    artist.catch_up(edit playing, seconds)
    artist.draw(canvas, playing.desk, place.room(canvas, F32(now / 1000.0)))
    artist.draw_loupe(loupe, playing)
  }
}

fn take_turn(edit playing: Game, edit helper: Ghost?, seconds: F32, place: Placement) {
  this_turn = Turn {
    inputs: controls.take_inputs().map(input => in_cells(input, place)),
    is_watching: controls.is_watching,
    tool: controls.tool,
    pressure: controls.pressure,
    is_held_down: controls.is_held_down,
    seconds,
  }

  if this_turn.play(edit playing, edit helper) is some(to) { departures.ask_after_all(to) }
  controls.keep(playing.hand.pose.tool)
  if controls.is_watching { controls.mirror(playing.hand.pose) }
}

fn in_cells(input: Input, place: Placement) -> Input {
  if input is :move(pose) { :move(Pose { ..pose, at: place.to_cells(pose.at) }) } else { input }
}
