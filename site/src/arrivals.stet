// Opens the links that come to this tab.
import browser
import router
import widgets/toasts
import ./controls
import ./departures
import ./play/game { Game }
import ./sending/link
import ./writing/mystery { Mystery }

// What follows the `#` in the link of the mystery that's on the pad, if it was received.
var code_on_pad = ""

pub fn first_page() -> Game {
  sent = read_address() else return Game()
  controls.choose(:pencil)
  Game.receiving(sent)
}

// The browser reports a new fragment like this, even if it's the same as the last.
task watch_address {
  loop {
    await Window.wait_for(["popstate"])
    sent = read_address()
    restore_address()
    if sent is some(opened) { departures.leave(:received(opened)) }
  }
}

fn read_address() -> Mystery? {
  report_damage.stop()
  code = code_in_address()
  if code.is_empty() { return none }

  sent = link.mystery_in(code)
  if sent is none { report_damage() }
  sent
}

fn code_in_address() -> Text { window.location.hash.strip_prefix("#") else "" }

action report_damage() {
  restart if running

  _ = await toasts.show_with_button("This link is damaged.", "OK", kind: :error, duration: 0s)
}

// The address keeps a link for just as long as its mystery is on the pad. So a reload brings that
// back, and any other link can arrive a second time.
pub fn follow_page(playing: Game) {
  @code_on_pad = if playing.origin() is :received_mystery {
    playing.mystery.map(link.encode) else ""
  } else {
    ""
  }

  restore_address()
}

fn restore_address() {
  if code_in_address() == @code_on_pad { return }
  fragment = if @code_on_pad.is_empty() { "" } else { "#{@code_on_pad}" }
  if Href.on_this_site(window.location.pathname + window.location.search + fragment) is some(here) {
    router.replace(here)
  }
}
