// The foot of a mystery's card: its link, and the way back to the player's sheets.
import browser
import icons { Icon }
import ./controls
import ./play/game { Game }
import ./report
import ./sending/link { Obstacle }

type Offer = link(Text) | no_link(Obstacle)

// It's none unless there's a mystery on the pad.
var offer: Offer? = none

// This is called once for each page, so no shading can change its link.
pub fn offer_page(playing: Game) {
  @offer = playing.mystery.map(made => {
    address = window.location.origin + window.location.pathname
    Offer.link(link.link_to(made, playing.evidence, address)) catch obstacle { :no_link(obstacle) }
  })
}

pub view Sharing() {
  current = @offer else return

  <footer>
    if report.origin is :own_mystery {
      <button on.click={edit_sheets()}><Icon name={icons.pen_line}/>"Edit"</button>
    }
    match current {
      :link(address) => <CopyButton key={address} address={address}/>
      :no_link(obstacle) => <p role="status">{obstacle.reason()}</p>
    }
  </footer>
}

fn edit_sheets() {
  controls.choose(:pen)
  Window.focus("desk")
}

view CopyButton(address: Str) {
  var has_copied: Bool? = none

  action copy_link() {
    skip if running

    @has_copied = none
    @has_copied = await Clipboard.write(address)
  }

  <button on.click={copy_link()}><Icon name={icons.link}/>"Copy link"</button>
  <p role="status">
    if @has_copied is some(is_copied) {
      if is_copied { "Copied." } else { "It wasn't copied. Copy it from here:" }
    }
  </p>
  if @has_copied == false { <input readonly aria-label="Link" value={address}/> }
}
