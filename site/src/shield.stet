// A click can bring Draw under the pointer, or take away what was covering it. If that was the
// first half of a double click or tap, the second isn't meant for Draw, so a clear shield takes it.
import browser

// It's longer than the half second that a double click is usually allowed.
const shielding_time = 750ms

// Where in the window the last click was, if that was just now and wasn't on Draw.
var spot: (F64, F64)? = none

// This hears a click before its target does, since some keep their clicks to themselves.
pub fn watch_clicks() { document.on_click(event => note(event), capture: true) }

fn note(click: browser.PointerEvent) {
  target = click.target_element else return
  if target.closest(".shield") is not none { return }

  // A click that a key made has no count, and no place.
  is_from_outside = click.detail > 0 and target.closest(".workbench") is none
  if is_from_outside { raise_at(click.client_x, click.client_y) } else { @spot = none }
}

action raise_at(x: F64, y: F64) {
  restart if running

  @spot = (x, y)

  // The time counts from when Draw shows, which can take a while on a slow phone.
  _ = await Window.next_frame()
  await sleep(shielding_time)
  @spot = none
}

// A press on it leaves the focus where it is, and selects nothing.
pub view Shield() {
  if @spot is some((x, y)) {
    <div class="shield" style.left="{x}px" style.top="{y}px" on.mousedown.prevent={}></div>
  }
}
