// A ribbon runs from each admirer to what they adore, and a heart travels along it that way.
import browser
import ../floor { floor_radius }
import ../party { Party }
import ../vector { Vector }
import ./camera { Camera }
import ./pen { Pen, cream, gold, heart, line, rose }

const ribbon_height = 24.0
const lovelorn_blue = "#9fc4ff"

// The ring's ribbons are gold, those between other guests are pink, and the rest are blue.
pub fn draw_ribbons(pen: Pen, camera: Camera, party: Party) {
  ring = party.hearts.ring()
  for guest, crush in party.hearts.crushes {
    thing = crush else continue
    here = party.floor.guests[guest].position
    there = party.floor.disc_of(thing)?.center else here.with_length(floor_radius + 14.0)
    color = if ring.has(guest) { gold } else if thing is :guest(_) { rose } else { lovelorn_blue }
    from = camera.project(here, height: ribbon_height)
    to = camera.project(there, height: ribbon_height)
    sag = (from + to) / 2.0 + Vector { y: 12.0 }
    outline = "M{from.x} {from.y}Q{sag.x} {sag.y} {to.x} {to.y}"
    line(pen, "rgb(20 6 24 / 0.45)", 6.5, outline)
    line(pen, color, 4.0, outline)

    along = (party.seconds * 0.8).floor_mod(1.0)
    place = curve_point(from, sag, to, along)
    heart(pen, cream, place, 8.0)
    heart(pen, color, place, 6.0)
  }
}

// Finds the point that's a share of the way along a quadratic curve.
pub fn curve_point(from: Vector, control: Vector, to: Vector, along: F64) -> Vector {
  rest = 1.0 - along
  from * (rest * rest) + control * (2.0 * rest * along) + to * (along * along)
}
