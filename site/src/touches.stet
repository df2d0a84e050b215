// Tells a finger that's pressing from one that's only moving the page, or stopping it.
import browser

// These are the fingers and pens that are down, and that landed while the page was at rest.
var pressing = Set<Int>()

pub fn can_scroll(event: PointerEvent) -> Bool { event.touch or event.pen }

// A page that's zoomed in can glide without its document scrolling.
pub fn watch_scrolling() {
  document.on_scroll(_ => glide(), capture: true)
  if window.visual_viewport is some(viewport) { viewport.on_scroll(_ => glide()) }
}

// This runs for as long as the page is moving. A scroll is only reported with a frame, so on a slow
// phone it takes one more of those to be sure.
action glide() {
  restart if running

  await sleep(100ms)
  _ = await Window.next_frame()
}

pub fn stops_a_glide(event: PointerEvent) -> Bool { can_scroll(event) and glide.running }

pub fn land(event: PointerEvent) {
  if not stops_a_glide(event) { @pressing.add(event.id) }
}

// Returns true if this was a tap.
pub fn lift(event: PointerEvent) -> Bool { @pressing.swap_remove(event.id) }
