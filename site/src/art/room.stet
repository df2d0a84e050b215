// The ballroom itself: a round parquet floor, and the far half of its wall.
import browser
import math { pi, tau }
import ../season { Ball }
import ../vector { Vector }
import ./camera { Camera, room_radius, wall_height }
import ./pen { Pen, at, cream, dot, glow, gold, line, old_gold, oval, shape }

data Decor { paper: Literal, stripe: Literal, curtain: Literal, boards: Literal, inlay: Literal }

table decor(ball: Ball) -> Decor {
  :vicarage   => Decor { paper: "#2f5d55", stripe: "#3a6d63", curtain: "#a8324a", boards: "#6b3d2b", inlay: "#784632" }
  :soiree     => Decor { paper: "#8d3f5e", stripe: "#9e4c6c", curtain: "#f0c9b8", boards: "#65384a", inlay: "#734255" }
  :regimental => Decor { paper: "#7d2327", stripe: "#8f2e30", curtain: "#22325e", boards: "#5a4034", inlay: "#684b3c" }
  :winter     => Decor { paper: "#4a6f99", stripe: "#587ea8", curtain: "#dceaf5", boards: "#3b4f75", inlay: "#465c85" }
  :royal      => Decor { paper: "#47286f", stripe: "#553381", curtain: "#d9a63c", boards: "#473763", inlay: "#564475" }
}

const bay_count = 9

// `lateness` runs from 0 as the ball opens to 1 at dawn.
pub fn draw_room(pen: Pen, camera: Camera, ball: Ball, lateness: F64, seconds: F64) {
  colors = decor(ball)
  oval(pen, "#150a16", 0.0, 18.0, room_radius + 4.0, room_radius * camera.tilt + 4.0)
  oval(pen, "#7a5622", 0.0, 9.0, room_radius + 1.0, room_radius * camera.tilt + 1.0)
  pen.save()
  pen.scale(1.0, camera.tilt)
  draw_floor(pen, colors)
  pen.restore()
  for bay in 0..bay_count {
    on_wall(pen, camera, bay, () => {
      draw_paneling(pen, colors)
      if bay % 2 == 0 {
        draw_window(pen, colors, lateness, bay)
      } else {
        draw_sconce(pen, seconds + F64(bay))
      }
    })
  }

  for corner in 0..=bay_count {
    at(pen, camera.project(wall_corner(corner)), () => draw_pillar(pen))
  }
}

fn draw_floor(pen: Pen, colors: Decor) {
  dot(pen, gold, 0.0, 0.0, room_radius + 1.0)
  dot(pen, colors.boards, 0.0, 0.0, room_radius - 3.0)
  pen.fill_style = colors.inlay
  pen.begin_path()
  for band in 0..5 {
    inner = 70.0 + 50.0 * F64(band)
    for board in 0..16 {
      start = tau * (F64(board) + F64(band) / 2.0) / 16.0
      corner = Vector.polar(start, inner + 50.0)
      pen.move_to(corner.x, corner.y)
      pen.arc(0, 0, inner + 50.0, start, start + tau / 32.0)
      pen.arc(0, 0, inner, start + tau / 32.0, start, counterclockwise: true)
    }
  }

  pen.fill()
  draw_medallion(pen)
  glow(pen, "255 205 140", 0.26, Vector {}, room_radius - 4.0)
}

fn draw_medallion(pen: Pen) {
  faint_gold = "rgb(242 193 78 / 0.2)"
  for point in 0..8 {
    at(
      pen,
      Vector {},
      () => shape(pen, faint_gold, "M0 0L9-22 0-62-9-22Z"),
      lean: tau * F64(point) / 8.0,
    )
  }

  pen.stroke_style = faint_gold
  pen.line_width = 2
  for radius in [70.0, 320.0, 327.0] {
    pen.begin_path()
    pen.arc(0, 0, radius, 0, tau)
    pen.stroke()
  }
}

fn wall_corner(corner: Int) -> Vector {
  Vector.polar(pi + pi * F64(corner) / F64(bay_count), room_radius - 2.0)
}

// Skews the pen so that a flat drawing, which runs from -60 to 60, hangs on one bay of the wall.
fn on_wall(pen: Pen, camera: Camera, bay: Int, draw: fn()) {
  left = camera.project(wall_corner(bay))
  right = camera.project(wall_corner(bay + 1))
  across = (right - left) / 120.0
  middle = (left + right) / 2.0
  pen.save()
  pen.transform(across.x, across.y, 0, 1, middle.x, middle.y)
  draw()
  shade = 0.11 * F64((bay - bay_count / 2).abs())
  shape(pen, "rgb(20 6 24 / {shade})", "M-60 0H60V{-wall_height}H-60Z")
  pen.restore()
}

fn draw_paneling(pen: Pen, colors: Decor) {
  shape(pen, colors.paper, "M-60 0H60V{-wall_height}H-60Z")
  for stripe in -4..=4 { line(pen, colors.stripe, 5.0, "M{stripe * 13} -30V-132") }
  shape(pen, "#3a2028", "M-60 0H60V-26H-60Z")
  line(pen, "#56323a", 1.5, "M-48-6H-4V-20H-48ZM4-6H48V-20H4Z")
  shape(pen, old_gold, "M-60-25H60V-28H-60Z")
  shape(pen, gold, "M-60-132H60V{-wall_height}H-60Z")
}

// The sky pales as the night wears on, and the moon sinks in the middle window.
fn draw_window(pen: Pen, colors: Decor, lateness: F64, bay: Int) {
  arch = "M-29-30V-94A29 29 0 0 1 29-94V-30Z"
  shape(pen, "#111641", arch)
  for star in 0..7 {
    x = F64((star * 37 + bay * 19) % 46 - 23)
    dot(pen, cream, x, -F64(44 + (star * 23 + bay * 11) % 62), 0.9)
  }

  if bay == bay_count / 2 { dot(pen, cream, 9.0, -104.0 + 62.0 * lateness, 8.0) }
  sunrise = pen.create_linear_gradient(0, -30, 0, -123)
  sunrise.add_color_stop(0, "rgb(255 190 120 / {lateness.powi(3)})")
  sunrise.add_color_stop(1, "rgb(150 140 220 / {lateness.powi(5)})")
  pen.fill_style = sunrise
  pen.fill(Path2D(arch))
  line(pen, old_gold, 1.2, "M0-30V-123M-29-62H29M-29-94H29")
  line(pen, gold, 2.5, arch)
  shape(
    pen,
    colors.curtain,
    "M-44-130H-8Q-16-88-35-66Q-29-46-31-27H-44ZM44-130H8Q16-88 35-66Q29-46 31-27H44Z",
  )
  line(
    pen,
    "rgb(0 0 0 / 0.18)",
    1.5,
    "M-22-128Q-26-92-38-68M-34-128L-40-68M22-128Q26-92 38-68M34-128L40-68",
  )
  line(pen, gold, 3.0, "M-44-66H-35M44-66H35")
}

fn draw_sconce(pen: Pen, seconds: F64) {
  glow(pen, "255 215 140", 0.5 + 0.04 * (seconds * 7.0).sin(), Vector { y: -88.0 }, 46.0)
  line(pen, gold, 2.5, "M-16-80Q-16-64 0-68Q16-64 16-80M0-84V-56")
  for x in [-16.0, 0.0, 16.0] {
    base = if x == 0.0 { -84.0 } else { -80.0 }
    line(pen, cream, 3.5, "M{x} {base}v-9")
    oval(pen, "#ffe28a", x, base - 15.0, 2.4, 4.2 + 0.6 * (seconds * 9.0 + x).sin())
  }
}

fn draw_pillar(pen: Pen) {
  shape(pen, "#e6d3b8", "M-5 2H5V-138H-5Z")
  shape(pen, "#bfa588", "M2 2H5V-138H2Z")
  shape(pen, gold, "M-8 4H8V-5H-8ZM-6-128H6L9-141H-9Z")
}
