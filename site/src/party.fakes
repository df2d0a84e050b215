// Lets a test change what only party.stet can. No build includes this.

pub fn set_floor(edit party: Party, take floor: Floor) {
  require floor.guests.size == party.floor.guests.size

  party.floor = floor
}
