// The furniture, and the cat. Each is drawn standing on the origin.
import browser
import ../things { Prop }
import ../vector { Vector }
import ./pen { Pen, at, cream, dot, gold, ink, line, old_gold, oval, rose, shape }

// A prop that has admirers can't help swaying a little.
pub fn draw_prop(pen: Pen, prop: Prop, is_adored: Bool, seconds: F64) {
  oval(pen, "rgb(15 5 15 / 0.35)", 0.0, 0.0, prop.radius, prop.radius * 0.4)
  sway = if is_adored { 0.04 * (seconds * 3.0).sin() } else { 0.0 }
  at(
    pen,
    Vector {},
    () => match prop {
      :coat_rack => draw_coat_rack(pen)
      :fern => draw_fern(pen)
      :clock => draw_clock(pen, seconds)
      :cake => draw_cake(pen)
      :armor => draw_armor(pen)
      :harp => draw_harp(pen)
      :swan => draw_swan(pen)
      :cat => draw_cat(pen, seconds)
    },
    lean: sway,
  )
}

// In a hat, a scarf and a good overcoat, it's an easy mistake to make.
fn draw_coat_rack(pen: Pen) {
  wood = "#d99a55"
  line(pen, wood, 4.5, "M0-84V-10M0-16Q-6-2-19 0M0-16Q6-2 19 0M0-12V5")
  line(pen, wood, 3.5, "M0-66Q-18-62-22-78M0-66Q18-62 22-78")
  for x in [-22.0, 22.0] { dot(pen, gold, x, -79.0, 3.5) }
  shape(pen, "#5470a8", "M-8-68Q-23-66-25-34H-19L-21-19H8L6-34H11Q9-66-8-68Z")
  line(pen, "#33477a", 1.5, "M-13-66L-7-54-2-66M-7-54V-20M-19-34L-18-52M6-34L5-52")
  for y in [-48.0, -40.0, -32.0] { dot(pen, gold, -4.0, y, 1.4) }
  line(pen, "#e0413a", 5.5, "M17-70Q21-54 17-38M20-70Q27-58 25-47")
  at(pen, Vector { y: -84.0 }, () => {
    shape(pen, "#8f8aa0", "M-9 0L-11-20H11L9 0ZM-17 1Q0-5 17 1Q0 6-17 1Z")
    line(pen, rose, 3.0, "M-8-4H8")
  }, lean: -0.2)
}

fn draw_fern(pen: Pen) {
  for frond in -3..=3 {
    color = if frond % 2 == 0 { "#58b868" } else { "#37904f" }
    at(
      pen,
      Vector { y: -20.0 },
      () => {
        shape(pen, color, "M0 0Q-14-28 0-52Q14-28 0 0Z")
        line(pen, "#24663a", 1.0, "M0 0V-44M0-16L-4-22M0-16L4-22M0-27L-4-33M0-27L4-33")
      },
      size: 1.0 - 0.08 * F64(frond.abs()),
      lean: 0.4 * F64(frond),
    )
  }

  shape(pen, "#e9eef7", "M-15-23H15Q19-8 10 2H-10Q-19-8-15-23Z")
  line(pen, "#3f63b8", 2.0, "M-15-21H15M-13-10Q-7-17 0-10Q7-3 13-10")
}

fn draw_clock(pen: Pen, seconds: F64) {
  shape(pen, "#8a4d2a", "M-18 2V-14H-13V-62H-17V-86Q0-106 17-86V-62H13V-14H18V2Z")
  shape(pen, "#3a1c14", "M-8-18V-58H8V-18Z")
  at(pen, Vector { y: -57.0 }, () => {
    line(pen, old_gold, 1.5, "M0 0V28")
    dot(pen, gold, 0.0, 30.0, 4.0)
  }, lean: 0.12 * (seconds * 3.14).sin())

  dot(pen, gold, 0.0, -78.0, 12.5)
  dot(pen, cream, 0.0, -78.0, 10.5)
  at(pen, Vector { y: -78.0 }, () => line(pen, ink, 1.3, "M0 0V-8"), lean: seconds * 0.4)
  at(pen, Vector { y: -78.0 }, () => line(pen, ink, 2.0, "M0 0H-5"), lean: seconds / 30.0)
}

fn draw_cake(pen: Pen) {
  shape(pen, "#e4d7ea", "M-25-22H25L27-1Q0 12-27-1Z")
  oval(pen, cream, 0.0, -22.0, 25.0, 8.0)
  for tier in 0..3 {
    at(pen, Vector { y: -22.0 - 13.0 * F64(tier) }, () => {
      shape(pen, "#ff9ec4", "M-18 0V-15H18V0Q0 8-18 0Z")
      shape(pen, cream, "M-18-15Q0-22 18-15Q15-6 10-11Q5-3 0-10Q-5-3-10-11Q-15-6-18-15Z")
    }, size: 1.0 - 0.22 * F64(tier))
  }

  dot(pen, "#d3203f", 0.0, -61.0, 3.6)
}

fn draw_armor(pen: Pen) {
  steel = "#b8c0cc"
  line(pen, "#8a5a33", 2.5, "M20 0V-84")
  shape(pen, steel, "M20-94L23-80Q34-84 33-70Q27-74 20-72L17-80Z")
  line(pen, "#8d96a6", 7.0, "M-6-26V-2M6-26V-2M-12-47L-16-28M12-47L19-36")
  shape(pen, steel, "M-14-52H14L9-32 12-22H-12L-9-32Z")
  line(pen, "#e0413a", 5.0, "M0-75Q-4-86-14-80")
  shape(pen, steel, "M-10-53V-65A10 10 0 0 1 10-65V-53Z")
  line(pen, ink, 1.8, "M-6-64H6M-3-59V-56M0-59V-56M3-59V-56")
  line(pen, "#6f7888", 1.2, "M0-50V-33M-9-32H9")
}

fn draw_harp(pen: Pen) {
  line(pen, cream, 0.8, "M-11-74V-14M-5-72V-24M1-67V-33M7-62V-42M13-61V-51")
  line(pen, gold, 5.0, "M-17-2V-78Q-6-80 2-68Q10-56 21-63L-12-4")
  dot(pen, gold, -17.0, -81.0, 5.0)
  oval(pen, old_gold, -10.0, 0.0, 14.0, 4.5)
}

fn draw_swan(pen: Pen) {
  ice = "#cdefff"
  shape(pen, "#8fa6c4", "M-22-12H22V0Q0 11-22 0Z")
  oval(pen, "#e9eef7", 0.0, -12.0, 24.0, 8.0)
  shape(pen, ice, "M-27-38Q-12-28 12-28Q22-26 19-18Q12-9-8-12Q-24-16-27-38Z")
  line(pen, ice, 6.5, "M15-23Q20-33 11-43Q5-56 17-56")
  shape(
    pen,
    "#8fd0f0",
    "M19-59L29-52 18-52ZM7-23Q-2-48-19-50Q-13-43-17-40Q-10-35-14-31Q-6-19 7-23Z",
  )
}

fn draw_cat(pen: Pen, seconds: F64) {
  fur = "#f4efe8"
  swish = 5.0 * (seconds * 3.0).sin()
  step = 2.0 * (seconds * 9.0).sin()
  line(pen, fur, 4.0, "M11-12Q21-16 {16.0 + swish} -30M-7-8l{step} 7M8-8l{-step} 7")
  oval(pen, fur, 1.0, -11.0, 13.0, 7.0)
  dot(pen, fur, -10.0, -20.0, 8.0)
  shape(pen, fur, "M-18-22L-17-33-11-26ZM-9-26L-3-33-2-22Z")
  line(pen, ink, 1.3, "M-15-21H-12.5M-7.5-21H-5")
  dot(pen, rose, -10.0, -17.5, 1.2)
}
