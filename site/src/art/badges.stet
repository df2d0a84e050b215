// The badges that mark out each wish's guests. The number says which wish, and the shape says what
// part the wearer has in it, so the color only adds to them.
import ../wishes { Wish }
import ./pen { ink }

// The shapes are an arrow, a circle and a spiky star, each about the origin.
pub table Role | outline: Literal {
  admirer      | "M-16-11H0V-17L18 0 0 17V11H-16Z"
  beloved      | "M-14 0a14 14 0 1 0 28 0a14 14 0 1 0-28 0Z"
  enemy        | "M0-18 4.6-11 12.7-12.7 11-4.6 18 0 11 4.6 12.7 12.7 4.6 11 0 18-4.6 11-12.7 12.7-11 4.6-18 0-11-4.6-12.7-12.7-4.6-11Z"
}

pub data Badge { number: Int, role: Role }

// None of these is gold, which has a meaning of its own.
const tints: List<Literal> = ["#ffc2de", "#a8f0d4", "#bcd8ff", "#ffffff", "#e0c4ff"]

pub fn badge_of(wishes: [Wish], guest: Int) -> Badge? {
  index = try wishes.find_where(wish => wish.names(guest))
  role: Role = match wishes[index].kind {
    :love_match => if wishes[index].first == guest { :admirer } else { :beloved }
    :feud => :enemy
  }

  Badge { number: index + 1, role }
}

// A match is dark on light, and a feud is light on dark.
pub fn Badge.ground(self) -> Literal {
  if @role == :enemy { ink } else { tints[@number - 1] }
}

pub fn Badge.lettering(self) -> Literal {
  if @role == :enemy { tints[@number - 1] } else { ink }
}
