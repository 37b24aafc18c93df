// What a pointer event says about a drag, on the board or in a maze.
import browser

// Whether the pointer is moving with nothing pressed. In a drag, that means that its release was
// lost, as it is when a menu opens.
pub fn is_hovering(event: PointerEvent) -> Bool {
  browser.event_of(event.handle)?.as<browser.PointerEvent>()?.buttons == 0
}
