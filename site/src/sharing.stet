// Copies the link to a made night, and shows it.
import browser
import icons { Icon }
import ./dialogs
import ./game
import ./link

var address = ""
var outcome = ""

action copy_link() {
  restart if running

  @address = window.location.href.cut('#').0 + "#" + link.fragment_for(game.night.plan())
  @outcome = ""
  dialogs.open(:link)
  is_copied = await Clipboard.write(copy @address)
  @outcome = if is_copied {
    "Copied."
  } else {
    "This browser wouldn't copy it, so copy it from here."
  }
}

pub view CopyLink() {
  <button class="copy-link" on.click={copy_link()}><Icon name={icons.link}/>"Copy link"</button>
}

pub view ShownLink() {
  <p>"It holds the whole night, but no solution, rolls or score."</p>
  <textarea class="shown-link" aria-label="Link" readonly value={@address}></textarea>
  <p role="status">{@outcome}</p>
}
