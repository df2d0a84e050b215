// The canvas, and the loop that moves the party on and paints it.
import browser
import ./art/scene
import ./game

pub view Ballroom() {
  <canvas
    id="ballroom"
    role="img"
    aria-label="The ballroom"
    on.mount={await run_frames(element)}
  ></canvas>
}

// One loop does both jobs, in this order, so that a press always acts on the moment that's on show.
fn run_frames(canvas: HTMLCanvasElement) {
  pen = canvas.get_context("2d") else return
  var last_frame = await Window.next_frame()
  loop {
    now = await Window.next_frame()
    game.keep_time(now - last_frame)
    last_frame = now
    match_screen(canvas)
    is_still = Window.matches_media("(prefers-reduced-motion: reduce)")
    scene.draw_scene(pen, game.party, is_still)
  }
}

// Gives the canvas a pixel for each of the screen's, up to a density past which nobody could tell.
fn match_screen(canvas: HTMLCanvasElement) {
  density = min(window.device_pixel_ratio, 2.0)
  width = (F64(canvas.client_width) * density).to_int_clamped(1, 8192)
  height = (F64(canvas.client_height) * density).to_int_clamped(1, 8192)
  if canvas.width != width { canvas.width = width }
  if canvas.height != height { canvas.height = height }
}
