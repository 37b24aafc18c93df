// Sending a maze to someone as a link, which opens it unsolved.
import browser
import icons { Icon }
import router
import widgets/toasts
import ./building
import ./rules/code
import ./rules/design { Design }
import ./rules/puzzle { Puzzle }

pub live is_guest = router.query("maze") is not none

// It's none if the link is damaged, or if its maze fails the check.
pub live gift = read_gift(router.query("maze") else "")

fn read_gift(text: Str) -> Puzzle? { building.build(try code.decode(text)) }

pub view CopyLink(design: Design) {
  // This is only set if the browser refused to copy, so that the person can do it by hand.
  var uncopied: Text? = none

  action copy_link() {
    skip if running

    link = "{window.location.origin}{window.location.pathname}?maze={code.encode(design)}"
    if await Clipboard.write(link) {
      @uncopied = none
      toasts.show("Link copied. It opens this maze with the picture hidden.", kind: :success)
    } else {
      @uncopied = link
    }
  }

  <button on.click={copy_link()}><Icon name={icons.link}/>"Copy a link to this maze"</button>
  if @uncopied is some(link) {
    <label>
      "This browser wouldn’t copy it, so here it is"

      // Its arrow keys select the link, and mustn't move through the maze.
      <input readonly value={link} on.keydown={event.stop_propagation()}/>
    </label>
  }
}
