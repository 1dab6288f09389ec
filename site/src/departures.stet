// Leaves the page that's on the pad, once the player has agreed to lose whatever goes with it.
import router
import widgets/dialog
import ./controls
import ./drafting
import ./play/turn { Departure }
import ./report

// The report may be a moment behind. If there was more to lose than it showed, the game stays where
// it is, and this is called again with `must_ask`.
pub action leave(to: Departure, must_ask: Bool = false) {
  restart if running

  // The pen stays in hand, and the ghost stopped, unless the answer is yes.
  if to is :other_tool(_) | :watching { controls.choose(:pen) }

  is_asked = must_ask or report.has_stake
  if is_asked and not await ask(to) { return }

  controls.send(:leave(to, is_agreed: is_asked))
  match to {
    :next_page => {}
    :fresh_sheets => controls.choose(:pen)
    :received(_) => {
      controls.let_go()
      controls.choose(:pencil)
    }
    :other_tool(tool) => controls.choose(tool)
    :watching => {
      controls.choose(:pencil)
      controls.toggle_watching()
    }
  }
}

fn ask(to: Departure) -> Bool {
  loss = if to is :other_tool(_) | :watching {
    "Your sheets have no ink or note, so what you typed will go with them."
  } else if report.is_own or drafting.shown is not none {
    "The sheets that you wrote will go with it."
  } else {
    "There are notes on it that haven't been read."
  }

  title = if to is :received(_) {
    "Tear off this page, and open the link?"
  } else {
    "Tear off this page?"
  }

  await dialog.confirm(title, detail: loss, accept: "Tear it off")
}

// Nothing is saved, so the browser asks before the tab goes. The page hears of typing before the
// game does, and the game alone hears of ink.
task guard_sheets {
  run while report.has_ink_or_own_mystery
    or (drafting.shown is some(writing) and writing.has_work())

  await router.ask_before_leaving("Leave this page? The sheets that you wrote will go with it.")
}
