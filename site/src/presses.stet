// Decides whether a key, a click or a touch counts as a press. A function here that hears an event
// returns true if it does.
import browser
import widgets/shortcuts

// Presses that are closer together than this are one flurry, such as a double click.
const settling_time = 400ms

// A page that has scrolled as lately as this is taken to be still moving.
const gliding_time = 100ms

// These are the fingers and pens that are on the room, and that landed while the page was at rest.
var fingers = Set<Int>()

// This says whether the screen that's waiting for a lull has had one.
var has_had_lull = false

// Each new screen starts this, so that the rest of a flurry doesn't spill a drop there, or throw
// the screen away.
pub action settle() {
  restart if running

  await sleep(settling_time)
}

pub fn is_settling() -> Bool { settle.running }

// A key that's held down counts just once. Left alone, the browser would take each repeat of these
// three as a new press, of whichever button or dialog has the focus by then.
pub fn key_down(event: KeyEvent) -> Bool {
  if event.repeat and shortcuts.keys_of(event) is some("space" | "enter" | "escape") {
    event.prevent_default()
  }

  not event.repeat
}

// A button that's worked by a key gets a click too, but one with no count.
pub fn is_from_key(click_count: Int) -> Bool { click_count == 0 }

// Has a screen ignore taps and clicks until one begins after a lull. Keys work at once. The
// listeners capture, so that they hear a press before any button does.
pub fn wait_for_lull(screen: HTMLElement) {
  @has_had_lull = false
  settle()
  screen.on_pointerdown(
    _ => if is_settling() { settle() } else { @has_had_lull = true },
    capture: true,
  )
  screen.on_mousedown(event => if not @has_had_lull { event.prevent_default() }, capture: true)
  screen.on_click(
    event => if not @has_had_lull and not is_from_key(event.detail) {
      event.stop_propagation()
      settle()
    },
    capture: true,
  )
}

// Timing is the whole game, so on Splash a pointer counts as it goes down.
pub fn land_on_button(event: PointerEvent) -> Bool {
  event.button == 0 and not stops_a_glide(event)
}

// On the room, a mouse counts at once too. But a finger or a pen may be about to scroll or zoom, so
// it counts only as it lifts.
pub fn land_on_room(event: PointerEvent) -> Bool {
  if not land_on_button(event) { return false }
  if can_scroll(event) { @fingers.add(event.id) }
  not can_scroll(event)
}

// Returns true if this ends a tap.
pub fn lift_from_room(event: PointerEvent) -> Bool { @fingers.swap_remove(event.id) }

// The browser has taken this finger over, to scroll or zoom.
pub fn cancel(event: PointerEvent) { _ = @fingers.swap_remove(event.id) }

fn can_scroll(event: PointerEvent) -> Bool { event.touch or event.pen }

fn stops_a_glide(event: PointerEvent) -> Bool { can_scroll(event) and glide.running }

// A page that's zoomed in can glide without its document scrolling.
pub fn watch_scrolling() {
  document.on_scroll(_ => glide(), capture: true)
  if window.visual_viewport is some(viewport) { viewport.on_scroll(_ => glide()) }
}

// This runs for as long as the page is moving. A scroll is only reported with a frame, so on a slow
// phone it takes one more of those to be sure.
action glide() {
  restart if running

  await sleep(gliding_time)
  _ = await Window.next_frame()
}
