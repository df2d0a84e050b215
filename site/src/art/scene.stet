// Puts the whole picture together, from the back of the room to the front.
import browser
import ../matchmaking { admirer_count }
import ../party { Party }
import ../things { Thing }
import ./camera { Camera }
import ./favors
import ./flourishes
import ./gaze
import ./pen { Pen, at }
import ./people { Mood }
import ./props
import ./ribbons
import ./room

pub fn draw_scene(pen: Pen, party: Party, is_still: Bool) {
  (width, height) = (F64(pen.canvas.width), F64(pen.canvas.height))
  camera = Camera.fitting(width, height)
  pen.reset_transform()
  pen.clear_rect(0, 0, width, height)
  pen.set_transform(camera.scale, 0, 0, camera.scale, camera.origin.x, camera.origin.y)
  pen.line_cap = :round
  pen.line_join = :round
  lateness = min(party.seconds / party.ball.seconds, 1.0)
  room.draw_room(pen, camera, party.ball, lateness, party.seconds)
  if party.ending is none { gaze.draw_beam(pen, camera, party) }
  ribbons.draw_ribbons(pen, camera, party)
  draw_company(pen, camera, party)
  if party.ending is none { gaze.draw_beam(pen, camera, party, is_overlay: true) }
  flourishes.draw_flourishes(pen, camera, party, is_still)
}

fn draw_company(pen: Pen, camera: Camera, party: Party) {
  placed =
    party.floor.things().filter_map(thing => (thing, (try party.floor.disc_of(thing)).center))
  for (thing, place) in placed.sorted_by(((_, place)) => place.y) {
    at(pen, camera.project(place), () => draw_thing(pen, party, thing))
  }
}

fn draw_thing(pen: Pen, party: Party, thing: Thing) {
  match thing {
    :guest(guest) => {
      person = party.floor.guests[guest]
      people.draw_guest(pen, party.roster[guest], person, mood_of(party, guest), party.seconds)
      favors.draw_favors(pen, party, guest)
    }
    :waiter => {
      fullness = F64(party.drops_left()) / F64(party.ball.drops)
      people.draw_waiter(pen, party.floor.waiter, fullness, party.seconds)
    }
    :prop(prop) => props.draw_prop(pen, prop, admirer_count(party.hearts, thing) > 0, party.seconds)
    :wallpaper => return
  }
}

fn mood_of(party: Party, guest: Int) -> Mood {
  if party.hearts.crushes[guest] is none { return :calm }
  if party.hearts.loop_through(guest).is_empty() { :smitten } else { :dancing }
}
