// What a guest wears in the room: their wish's badge, and a gold heart if they're a good match.
// Both stay below the chin and are drawn with their guest. Whoever stands behind is higher in the
// picture, and whoever stands in front is drawn later, so neither can hide a face.
import browser
import ../party { Party }
import ../vector { Vector }
import ./badges { Badge, badge_of }
import ./gaze { gold_tint }
import ./pen { Pen, at, cream, heart_outline, ink, line, shape }

const chin_height = 31.0
const badge_radius = 19.0
const heart_height = 14.0

// The guest's feet are at the origin. On a phone the badge is larger, so that it can be read.
pub fn draw_favors(pen: Pen, party: Party, guest: Int) {
  badge = badge_of(party.wishes, guest)
  size = if min(pen.canvas.client_width, pen.canvas.client_height) < 480 { 1.1 } else { 0.85 }
  heart_place = Vector { x: if badge is none { 0.0 } else { 19.0 * size }, y: -heart_height }
  at(pen, heart_place, () => draw_gold_heart(pen, party, guest))
  if badge is some(worn) {
    place = Vector { x: -7.0, y: badge_radius * size - chin_height }
    at(pen, place, () => draw_badge(pen, worn), size: size)
  }
}

// Each good match for the guest at the tray has one, so that the player can see the moment coming.
fn draw_gold_heart(pen: Pen, party: Party, guest: Int) {
  viewer = party.rounds.guest_at_tray() else return
  if party.ending is not none or not party.good_matches[viewer].has(guest) { return }
  is_seen = party.floor.first_in_sight(viewer) == :guest(guest)
  at(
    pen,
    Vector {},
    () => {
      line(pen, if is_seen { cream } else { ink }, 4.0, heart_outline)
      shape(pen, "rgb({gold_tint})", heart_outline)
    },
    size: if is_seen { 1.4 } else { 0.85 },
  )
}

fn draw_badge(pen: Pen, badge: Badge) {
  shape(pen, badge.ground(), badge.role.outline)
  line(pen, badge.lettering(), 2.0, badge.role.outline)
  pen.font = "bold 22px Arial, 'Liberation Sans', sans-serif"
  pen.text_align = :center
  pen.fill_style = badge.lettering()
  pen.fill_text("{badge.number}", 0, 7.5)
}
