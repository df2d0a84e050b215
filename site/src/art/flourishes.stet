// Spray, sighs and confetti. Each is worked out from how long ago its splash was, and has no state.
import browser
import math { tau }
import ../party { Ending, Party }
import ../vector { Vector }
import ../words
import ./camera { Camera, room_radius }
import ./pen { Pen, at, cream, dot, gold, heart, ink, rose, shape }
import ./people { eye_height, tray }
import ./ribbons { curve_point }

const spray_seconds = 0.35
const burst_seconds = 0.9
const sigh_seconds = 1.6

// With `is_still`, nothing flies about, for those who have asked for less motion.
pub fn draw_flourishes(pen: Pen, camera: Camera, party: Party, is_still: Bool) {
  splash = party.splashes.last() else return
  age = party.seconds - splash.seconds
  face = camera.project(party.floor.guests[splash.guest].position, height: eye_height)
  if not is_still {
    if age < spray_seconds {
      draw_spray(pen, camera.project(party.floor.waiter.position) + tray, face, age)
    }

    if age < burst_seconds { draw_burst(pen, face, age / burst_seconds) }
    if party.ending == Ending.ring_closed { draw_confetti(pen, camera, age) }
  }

  if age < sigh_seconds { draw_sigh(pen, words.sigh(party, splash.thing), face, age) }
}

fn draw_spray(pen: Pen, glass: Vector, face: Vector, age: F64) {
  for drop in 0..14 {
    along = age / spray_seconds * 1.8 - F64(drop) * 0.05
    if along < 0.0 or along > 1.0 { continue }
    peak = (glass + face) / 2.0 + Vector { y: -52.0 } + Vector.polar(F64(drop) * 2.4, 12.0)
    place = curve_point(glass + Vector { y: -22.0 }, peak, face, along)
    dot(pen, rose, place.x, place.y, 5.5 - F64(drop % 4))
  }
}

fn draw_burst(pen: Pen, face: Vector, progress: F64) {
  for i in 0..10 {
    place = face + Vector.polar(tau * F64(i) / 10.0, 14.0 + 44.0 * progress.sqrt())
    heart(pen, "rgb(255 120 175 / {1.0 - progress * progress})", place, 5.0 + 3.0 * F64(i % 2))
  }
}

fn draw_sigh(pen: Pen, text: Str, face: Vector, age: F64) {
  pen.font = "italic bold 15px Georgia, 'Liberation Serif', serif"
  half = pen.measure_text(text).width / 2.0 + 10.0
  shift = face.x.clamp(half - room_radius, room_radius - half) - face.x
  at(pen, face + Vector { y: -26.0 }, () => {
    pen.global_alpha = min(1.0, (sigh_seconds - age) * 4.0)
    shape(
      pen,
      cream,
      "M{shift - half + 6.0} -8a13 13 0 0 1 0-26h{2.0 * half - 12.0}a13 13 0 0 1 0 26H6L0 0-6-8Z",
    )
    pen.fill_style = ink
    pen.text_align = :center
    pen.fill_text(text, shift, -16)
  }, size: min(1.0, 0.4 + age * 5.0))
}

// Hearts fall from the ceiling onto spots that spiral evenly over the floor.
fn draw_confetti(pen: Pen, camera: Camera, age: F64) {
  colors = [rose, gold, cream, "#9fc4ff"]
  for i in 0..90 {
    time = age * 0.45 - F64(i * 37 % 90) / 90.0
    if time < 0.0 { continue }
    fall = time.floor_mod(1.0)
    spot = Vector.polar(F64(i) * 2.4, 32.0 * F64(i).sqrt())
    flutter = (age * 3.0 + F64(i)).sin()
    at(
      pen,
      camera.project(spot + Vector { x: 9.0 * flutter }, height: 150.0 * (1.0 - fall)),
      () => {
        pen.global_alpha = min(1.0, 6.0 * min(fall, 1.0 - fall))
        heart(pen, colors[i % 4], Vector {}, 5.5)
      },
      lean: 0.6 * flutter,
    )
  }
}
