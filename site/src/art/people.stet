// The guests and the waiter. Each is drawn with their feet at the origin.
import browser
import ../cast { Character }
import ../floor { Person }
import ../vector { Vector }
import ./costumes { Looks, draw_hat, draw_whiskers, looks }
import ./pen { Pen, at, cream, dot, glow, gold, heart, ink, line, oval, rose, shape }

pub const eye_height = 45.0
const head = Vector { y: -eye_height }

pub type Mood = calm | smitten | dancing

pub fn draw_guest(pen: Pen, character: Character, person: Person, mood: Mood, seconds: F64) {
  appearance = looks(character)
  hop = if mood == :dancing { 5.0 * (seconds * 5.2).sin().abs() } else { 0.0 }
  in_step(pen, person, hop, () => {
    draw_arms(pen, character.color, appearance.skin, mood)
    if appearance.wears_gown {
      draw_gown(pen, character.color)
    } else {
      draw_tailcoat(pen, character.color, person)
    }

    at(pen, head, () => {
      draw_head(pen, appearance, person.facing)
      on_face(pen, person.facing, () => {
        draw_features(pen, mood, seconds)
        draw_whiskers(pen, character)
      })

      draw_hat(pen, character)
    })
  })
}

// `fullness` is the share of the potion that's left.
pub fn draw_waiter(pen: Pen, person: Person, fullness: F64, seconds: F64) {
  in_step(pen, person, 0.0, () => {
    line(pen, "#17121c", 5.0, "M-9-29L-15-19M9-29L19-37 17-53")
    dot(pen, cream, -15.0, -18.0, 3.0)
    draw_tailcoat(pen, "#17121c", person)
    shape(pen, cream, "M-9-18H9L10-6H-10Z")
    at(pen, head, () => {
      draw_head(pen, Looks { skin: "#f0c4a0", hair: "#17121c" }, person.facing)
      on_face(pen, person.facing, () => line(pen, ink, 1.3, "M-6 1H-2M2 1H6M-7 4Q-4 8 0 5Q4 8 7 4"))
    })

    at(pen, tray, () => draw_potion(pen, fullness, seconds))
  })
}

pub const tray = Vector { x: 15.0, y: -60.0 }

fn draw_potion(pen: Pen, fullness: F64, seconds: F64) {
  glow(pen, "255 93 158", 0.25 + 0.45 * fullness, Vector { y: -16.0 }, 38.0)
  dot(pen, cream, 2.0, 4.0, 3.2)
  oval(pen, "#d7dbe4", 0.0, 0.0, 17.0, 3.2)
  bowl = "M-13-24Q-13-7 0-7Q13-7 13-24Z"
  shape(pen, "rgb(255 255 255 / 0.3)", bowl)
  pen.save()
  pen.clip(Path2D(bowl), :nonzero)
  (level, slosh) = (-7.0 - 16.0 * fullness, 2.0 * fullness * (seconds * 6.0).sin())
  shape(pen, rose, "M-14 {level - slosh}L14 {level + slosh}V0H-14Z")
  pen.restore()
  line(pen, cream, 1.3, "{bowl}M0-7V-1M-5-1H5")
  if fullness <= 0.0 { return }
  for bubble in 0..3 {
    rise = (seconds * 0.7 + F64(bubble) / 3.0).floor_mod(1.0)
    place = Vector { x: F64(bubble - 1) * 7.0 + 2.0 * (rise * 8.0).sin(), y: -25.0 - 18.0 * rise }
    heart(pen, "rgb(255 160 200 / {1.0 - rise})", place, 3.2)
  }
}

// Draws a shadow, and over it a figure that bobs and sways as it walks.
fn in_step(pen: Pen, person: Person, hop: F64, draw: fn()) {
  swing = (person.stride * 0.13).sin()
  oval(pen, "rgb(15 5 15 / 0.35)", 0.0, 0.0, 18.0, 7.0)
  at(pen, Vector { y: -hop - 1.8 * swing.abs() }, draw, lean: 0.05 * swing)
}

fn draw_arms(pen: Pen, sleeve: Str, skin: Str, mood: Mood) {
  hand = match mood {
    :calm => Vector { x: 15.0, y: -19.0 }
    :smitten => Vector { x: 18.0, y: -27.0 }
    :dancing => Vector { x: 22.0, y: -40.0 }
  }

  for side in [-1.0, 1.0] {
    line(pen, sleeve, 5.0, "M{7.0 * side} -29L{hand.x * side} {hand.y}")
    dot(pen, skin, hand.x * side, hand.y, 3.0)
  }
}

fn draw_gown(pen: Pen, color: Str) {
  shape(pen, color, "M-8-34H8L7-23Q19-17 19-1Q0 8-19-1Q-19-17-7-23Z")
  shape(pen, "rgb(30 5 40 / 0.18)", "M4-23H7Q19-17 19-1Q14 2 9 2.5Q12-12 4-23Z")
  line(pen, "rgb(255 255 255 / 0.55)", 1.5, "M-17-7Q-12-1-6-5Q0 1 6-5Q12-1 17-7")
  line(pen, gold, 2.2, "M-6-23H6")
}

fn draw_tailcoat(pen: Pen, color: Str, person: Person) {
  lift = 2.5 * (person.stride * 0.13).sin()
  line(pen, "#251b2c", 6.0, "M-4.5-14V{-2.0 + min(lift, 0.0)}M4.5-14V{-2.0 - max(lift, 0.0)}")
  shape(pen, color, "M-10-34H10Q14-22 13-6L5-13H-5L-13-6Q-14-22-10-34Z")
  on_face(pen, person.facing, () => {
    shape(pen, cream, "M-5-34H5L0-18Z")
    shape(pen, "#c9455a", "M0-30L-4.5-33V-27ZM0-30L4.5-33V-27Z")
  })
}

// The face slides round the head as it turns, and the hair takes its place.
fn draw_head(pen: Pen, appearance: Looks, facing: F64) {
  dot(pen, appearance.hair, 0.0, -0.5, 13.0)
  if is_facing_away(facing) { return }
  oval(pen, appearance.skin, 3.2 * facing.cos(), 2.2, 11.0 - 1.6 * facing.cos().abs(), 10.4)
}

fn is_facing_away(facing: F64) -> Bool { facing.sin() < -0.72 }

fn on_face(pen: Pen, facing: F64, draw: fn()) {
  if is_facing_away(facing) { return }
  pen.save()
  pen.transform(1.0 - 0.22 * facing.cos().abs(), 0, 0, 1, 5.5 * facing.cos(), 0)
  draw()
  pen.restore()
}

fn draw_features(pen: Pen, mood: Mood, seconds: F64) {
  for x in [-4.4, 4.4] {
    if mood == :calm {
      oval(pen, ink, x, 1.0, 1.5, 2.0)
    } else {
      heart(pen, "#e8185d", Vector { x, y: 1.0 }, 4.2 + 0.5 * (seconds * 8.0).sin())
    }
  }

  line(pen, "#7a2338", 1.2, if mood == :calm { "M-2 7.3Q0 8.8 2 7.3" } else { "M-3 7Q0 10.5 3 7" })
}

// Fills a square canvas with a guest's head and shoulders.
pub fn draw_portrait(pen: Pen, character: Character) {
  size = F64(pen.canvas.width)
  pen.line_cap = :round
  sitter = Person { position: Vector {}, facing: 1.35 }
  at(
    pen,
    Vector { x: size / 2.0, y: size * 1.45 },
    () => draw_guest(pen, character, sitter, :calm, 0.0),
    size: size / 54.0,
  )
}
