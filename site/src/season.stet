// The five balls of the season, from the gentlest to the hardest.
import ./things { Prop }
import ./vector { Vector }

// `drops` is how many splashes the potion holds, and `seconds` is the time until dawn. `glance` is
// how many seconds a guest's eye rests on each thing, which is the player's window to press.
// `love_matches` and `feuds` count the hostess's wishes.
pub table Ball | title: Str | guest_count: Size | drops: Size | seconds: F64 | glance: F64
    | love_matches: Size | feuds: Size {
  vicarage   | "The Vicarage Hop"    | 4  | 10 | 90.0  | 0.8  | 1 | 0
  soiree     | "The Rose Soirée"     | 6  | 12 | 100.0 | 0.62 | 1 | 1
  regimental | "The Regimental Ball" | 8  | 14 | 120.0 | 0.52 | 2 | 1
  winter     | "The Winter Gala"     | 10 | 16 | 135.0 | 0.45 | 2 | 2
  royal      | "The Royal Ball"      | 12 | 18 | 150.0 | 0.38 | 3 | 2
}

pub fn Ball.next(self) -> Ball? { Ball.all.get(Int(self) + 1) }

// Each prop arrives at one ball, and stays for the rest of the season.
table first_ball(prop: Prop) -> Ball {
  :coat_rack or :fern => :vicarage
  :clock or :cake     => :soiree
  :armor or :harp     => :regimental
  :swan               => :winter
  :cat                => :royal
}

// The furniture keeps to the wall. In the middle it would hide a long line's tail from its head.
table place(prop: Prop) -> Vector {
  :coat_rack => by_the_wall(-62.0)
  :fern      => by_the_wall(165.0)
  :clock     => by_the_wall(-118.0)
  :cake      => by_the_wall(20.0)
  :armor     => by_the_wall(-155.0)
  :harp      => by_the_wall(-20.0)
  :swan      => by_the_wall(72.0)
  :cat       => Vector { x: 80.0 }
}

fn by_the_wall(degrees: F64) -> Vector { Vector.polar(degrees.to_radians(), 292.0) }

pub fn Ball.props(self) -> Map<Prop, Vector> {
  present = Prop.all.filter(prop => Int(first_ball(prop)) <= Int(self))
  Map.of(present, prop => (prop, place(prop)))
}

// Every ball has potion enough to close its ring, and a coat rack.
claim every ball: Ball { 2 <= ball.guest_count <= ball.drops }
expect Ball.all.all(ball => ball.props().has(:coat_rack))

// Each has six drops to spare, and leads on to the next, where the glances are shorter.
claim every ball: Ball { ball.drops == ball.guest_count + 6 }

claim every ball: Ball {
  if ball.next() is some(next) {
    next.guest_count == ball.guest_count + 2 and next.glance < ball.glance
  } else {
    ball.guest_count == 12
  }
}
