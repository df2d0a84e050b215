// Shows what a splash would do: who's nearest the waiter, and what they're looking at.
import browser
import math { tau }
import ../floor { floor_radius, person_radius }
import ../party { Party }
import ../vector { Vector }
import ../wishes { Effect }
import ./camera { Camera }
import ./pen { Pen, at, dot, ink, line, shape }

pub const gold_tint = "255 214 64"
const other_tint = "200 220 255"

// A gaze with a wish at stake carries a tick or a cross, and is gold or not just as it would be.
data Sign { ground: Literal, lettering: Literal, mark: Literal }

table sign(effect: Effect) -> Sign {
  :grants => Sign { ground: "#8ff0bc", lettering: ink, mark: "M-8 1-3 7 8-6" }
  :spoils => Sign { ground: "#d01f3c", lettering: "#ffffff", mark: "M-6-6 6 6M6-6-6 6" }
}

// The beam lies on the floor, so it's drawn before anything that stands there. Its arrow is drawn
// again afterward with `is_overlay`, faintly, so that a crowd can't hide it.
pub fn draw_beam(pen: Pen, camera: Camera, party: Party, is_overlay: Bool = false) {
  gaze = party.gaze()
  viewer = party.floor.guests[gaze.guest]
  length = party.floor.sight_distance(gaze.guest, gaze.seen)
    else distance_to_wall(viewer.position, viewer.facing)
  tint = if gaze.is_gold { gold_tint } else { other_tint }

  pen.save()
  pen.scale(1.0, camera.tilt)
  if not gaze.is_at_tray { pen.global_alpha = 0.45 }
  if is_overlay {
    pen.global_alpha = pen.global_alpha * 0.6
  } else {
    if party.floor.disc_of(gaze.seen) is some(disc) {
      spotlight(pen, tint, disc.center, disc.radius + 12.0)
    }

    spotlight(pen, "255 93 158", viewer.position, 29.0)
    cone = "M26-5L{max(length, 50.0)}-20V20L26 5Z"
    at(pen, viewer.position, () => shape(pen, "rgb({tint} / 0.28)", cone), lean: viewer.facing)
  }

  at(pen, viewer.position, () => draw_arrow(pen, tint, length, gaze.is_gold), lean: viewer.facing)
  if gaze.stake is some(effect) {
    middle = viewer.position + Vector.polar(viewer.facing, (length + person_radius) / 2.0)
    pen.scale(1.0, 1.0 / camera.tilt)
    at(pen, camera.project(middle), () => draw_sign(pen, sign(effect)))
  }

  pen.restore()
}

fn draw_sign(pen: Pen, shown: Sign) {
  dot(pen, shown.ground, 0.0, 0.0, 17.0)
  line(pen, shown.lettering, 4.5, shown.mark)
}

fn distance_to_wall(eye: Vector, facing: F64) -> F64 {
  along = eye.dot(Vector.polar(facing))
  (along * along + floor_radius * floor_radius - eye.length() * eye.length()).sqrt() - along
}

// A good match makes the line solid as well as gold, for those who can't tell the colors apart.
fn draw_arrow(pen: Pen, tint: Str, length: F64, is_gold: Bool) {
  tip = max(length - 10.0, 44.0)
  shape(pen, "rgb({tint})", "M{tip} 0l-16-11v22Z")
  if not is_gold { pen.set_line_dash([2.0, 11.0]) }
  line(pen, "rgb({tint})", if is_gold { 6.0 } else { 4.0 }, "M30 0H{tip - 14.0}")
}

fn spotlight(pen: Pen, tint: Str, center: Vector, radius: F64) {
  pen.begin_path()
  pen.arc(center.x, center.y, radius, 0, tau)
  pen.fill_style = "rgb({tint} / 0.45)"
  pen.fill()
  pen.stroke_style = "rgb({tint})"
  pen.line_width = 4
  pen.stroke()
}
