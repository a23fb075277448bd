// Turns the browser's pointer events into touches on the cloth.
import browser
import ../hand { Touch }
import ../rules/vector { Vector }
import ./furniture

// The event gives pixels on the screen, and the table may be drawn at any size.
pub fn touch_of(event: PointerEvent) -> Touch {
  pixel = furniture.outer_width / event.width
  at = Vector(event.x, event.y) * pixel - Vector(furniture.rail, furniture.rail)
  Touch { id: event.id, at, pixel, time: event.time_stamp }
}

// A busy page gets one event for all the moves that it missed. A browser that doesn't list them, as
// on a site without https, gives only the last.
pub fn touches_of(event: PointerEvent) -> List<Touch> {
  moves = match browser.event_of(event.handle)?.as<browser.PointerEvent>() {
    some(all) if all.supports("getCoalescedEvents") => all.get_coalesced_events()
    else => []
  }

  if moves.is_empty() { return [touch_of(event)] }
  (left, top) = (event.client_x - event.x, event.client_y - event.y)
  moves.map(move => touch_of(PointerEvent {
    ..event,
    x: move.client_x - left,
    y: move.client_y - top,
  }))
}

// On a Mac, a click with Ctrl held opens a menu, and its release is never reported.
pub fn is_main_button(event: PointerEvent) -> Bool { event.button == 0 and not event.ctrl }
