// Lets a test change what only party.stet can. No build includes this.

pub fn set_floor(edit party: Party, take floor: Floor) {
  require floor.guests.size == party.floor.guests.size

  party.floor = floor
}

pub fn set_clock(edit party: Party, seconds: F64) {
  require party.ending is none, seconds < party.ball.seconds

  party.seconds = seconds
}
