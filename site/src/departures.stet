// Takes the player off the page that's on the pad, and puts any question that has to come first.
// play/stakes.stet says when there is one.
import router
import widgets/dialog
import ./controls
import ./drafting
import ./play/stakes { Departure, Handover, Stake }
import ./report

// The report may be a moment behind. If there was more to lose than it showed, the game stays where
// it is, and `ask_after_all` is called.
pub fn leave(to: Departure) { depart(to, is_asked: report.stake.stops(:tearing)) }

// This changes the tools whether or not the pen is in hand. The page's copy of the draft has no
// ink, so it can tell what has to be mended, but it leaves any question to the game.
pub fn put_pen_down(handover: Handover) {
  if drafting.shown.map(stakes.hitch_in) is some(some(:mend(field, number))) {
    drafting.send_to_mend(field, number)
    return
  }

  match handover {
    :tool(tool) => controls.choose(tool)
    :ghost => controls.toggle_watching()
  }
}

// The game has held this departure back. A pen that was put down is back in hand, with the ghost
// stopped, unless the answer is yes.
pub fn ask_after_all(to: Departure) {
  if to is :pen_down(_) { controls.choose(:pen) }
  depart(to, is_asked: true)
}

action depart(to: Departure, is_asked: Bool) {
  restart if running

  if is_asked and not await ask(to) { return }
  controls.send(:leave(to, is_agreed: is_asked))
  match to {
    :next_page => {}
    :fresh_sheets => controls.choose(:pen)
    :received(_) => {
      controls.forget_pointer()
      controls.choose(:pencil)
    }
    :pen_down(:tool(tool)) => controls.choose(tool)
    :pen_down(:ghost) => {
      controls.choose(:pencil)
      controls.toggle_watching()
    }
  }
}

fn ask(to: Departure) -> Bool {
  await dialog.confirm(to.question(), detail: to.warning(report.origin), accept: "Tear it off")
}

// The game can't hold a reload back, so this can't wait for the report's stake. The page hears of
// typing before the game does, and the game tells it of ink at every frame.
live stake_in_sheets: Stake = if report.origin is :own_mystery {
  :own_mystery
} else if report.has_ink {
  :sheets
} else {
  drafting.shown.map(stakes.stake_in) else :nothing
}

task ask_before_reload {
  run while @stake_in_sheets.stops(:reload)

  await router.ask_before_leaving("Leave this page? The sheets that you wrote will go with it.")
}
