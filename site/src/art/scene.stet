// Puts the whole picture together, from the back of the room to the front.
import browser
import ../party { Party }
import ./camera { Camera }
import ./pen { Pen }
import ./room

pub fn draw_scene(pen: Pen, party: Party) {
  (width, height) = (F64(pen.canvas.width), F64(pen.canvas.height))
  camera = Camera.fitting(width, height)
  pen.reset_transform()
  pen.clear_rect(0, 0, width, height)
  pen.set_transform(camera.scale, 0, 0, camera.scale, camera.origin.x, camera.origin.y)
  pen.line_cap = :round
  pen.line_join = :round
  lateness = min(party.seconds / party.ball.seconds, 1.0)
  room.draw_room(pen, camera, party.ball, lateness, party.seconds)
}
