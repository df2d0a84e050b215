// What sets each guest apart. Hats and whiskers are drawn about the middle of the head.
import browser
import ../cast { Character }
import ./pen { Pen, cream, dot, gold, ink, line, oval, shape }

pub data Looks { skin: Literal, hair: Literal, wears_gown: Bool = false }

pub table looks(character: Character) -> Looks {
  :duchess   => Looks { skin: "#ffdcc2", hair: "#e4dff0", wears_gown: true }
  :colonel   => Looks { skin: "#f7b99c", hair: "#f2ece4" }
  :heiress   => Looks { skin: "#b97a52", hair: "#2c1a17", wears_gown: true }
  :bishop    => Looks { skin: "#8d5a3b", hair: "#cfcac6", wears_gown: true }
  :soprano   => Looks { skin: "#ffd3b0", hair: "#c2432a", wears_gown: true }
  :admiral   => Looks { skin: "#d9a074", hair: "#b9b9c2" }
  :debutante => Looks { skin: "#ffe0c9", hair: "#f0c35c", wears_gown: true }
  :poet      => Looks { skin: "#eec39a", hair: "#3a2418" }
  :widow     => Looks { skin: "#f6dfd6", hair: "#1b1622", wears_gown: true }
  :banker    => Looks { skin: "#f3c7a4", hair: "#7a4a2b" }
  :explorer  => Looks { skin: "#7c4a30", hair: "#1f1412", wears_gown: true }
  :professor => Looks { skin: "#c98f63", hair: "#f4f4f4" }
}

pub fn draw_hat(pen: Pen, character: Character) {
  hair = looks(character).hair
  match character {
    :duchess => {
      oval(pen, hair, 0.0, -17.0, 10.0, 10.0)
      shape(pen, gold, "M-9-9L-10-17-5-13 0-20 5-13 10-17 9-9Q0-12-9-9Z")
    }
    :colonel => {
      shape(pen, "#221a24", "M-11-6V-20A11 10 0 0 1 11-20V-6Q0-9-11-6Z")
      line(pen, cream, 3.5, "M9-14Q14-22 12-30")
    }
    :heiress => {
      dot(pen, hair, -11.0, -10.0, 6.5)
      dot(pen, hair, 11.0, -10.0, 6.5)
      shape(pen, character.color, "M0-13L-8-19V-8ZM0-13L8-19V-8Z")
    }
    :bishop => {
      shape(pen, cream, "M-10-7L-12-19 0-32 12-19 10-7Q0-10-10-7Z")
      line(pen, gold, 2.2, "M0-12V-26M-5-20H5M-10-8Q0-11 10-8")
    }
    :soprano => {
      shape(pen, cream, "M-9-10Q-22-12-19-26Q-16-17-6-15ZM9-10Q22-12 19-26Q16-17 6-15Z")
      shape(pen, "#b8c0cc", "M-13-5A13 13 0 0 1 13-5Q0-9-13-5Z")
    }
    :admiral => {
      shape(pen, "#18224f", "M-22-5Q-12-10-9-19Q0-27 9-19Q12-10 22-5Q0-10-22-5Z")
      line(pen, gold, 1.6, "M-22-5Q-12-10-9-19Q0-27 9-19Q12-10 22-5")
      dot(pen, gold, 0.0, -15.0, 2.8)
    }
    :debutante => {
      dot(pen, hair, 0.0, -16.0, 6.5)
      for x in [-9.0, -3.0, 3.0, 9.0] { dot(pen, cream, x, x.abs() / 3.0 - 12.5, 2.6) }
    }
    :poet => {
      shape(pen, "#4f7222", "M-17-6Q-17-20 2-18Q15-17 12-7Q0-11-17-6Z")
      line(pen, "#4f7222", 2.0, "M0-18V-22")
    }
    :widow => {
      line(pen, "#9a7fd0", 4.0, "M3-16Q8-30 19-26")
      oval(pen, "#241d33", 0.0, -10.0, 21.0, 4.5)
      shape(pen, "#241d33", "M-9-11Q-9-20 0-20Q9-20 9-11Z")
    }
    :banker => {
      shape(pen, ink, "M-9-9L-10-29H10L9-9ZM-16-7Q0-13 16-7Q0-5-16-7Z")
      line(pen, "#c9455a", 3.0, "M-8-13H8")
    }
    :explorer => {
      shape(pen, "#ead9a8", "M-18-4L-12-9A12 13 0 0 1 12-9L18-4Q0-9-18-4Z")
      line(pen, "#8a6238", 2.2, "M-11-10Q0-12 11-10")
    }
    :professor => {
      for x in [-13.0, 13.0] { dot(pen, hair, x, -3.0, 5.0) }
      shape(pen, ink, "M-9-8V-15H9V-8ZM-19-16L0-22 19-16 0-11Z")
      line(pen, gold, 1.5, "M0-17L15-15V-7")
    }
  }
}

// These are worn on the face, so they're drawn only when it shows.
pub fn draw_whiskers(pen: Pen, character: Character) {
  hair = looks(character).hair
  match character {
    :colonel => shape(pen, hair, "M0 4Q6 2 11 7Q5 10 0 6Q-5 10-11 7Q-6 2 0 4Z")
    :admiral => shape(pen, hair, "M-9 5Q0 12 9 5Q8 16 0 17Q-8 16-9 5Z")
    :banker => line(pen, gold, 1.1, "M8.4 1A4 4 0 1 0 8.4 1.1V12")
    :professor => line(pen, ink, 1.0, "M8.4 1A4 4 0 1 0 8.4 1.1M-0.4 1A4 4 0 1 0-0.4 1.1")
    else => return
  }
}
