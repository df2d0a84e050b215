// Fits the room to the canvas. The floor is seen from above and in front, so its circle is
// squashed.
import ../vector { Vector }

pub const room_radius = 348.0
pub const wall_height = 138.0
const rim = 12.0
const plinth = 30.0

// `tilt` is how much the floor is squashed, and `origin` is the pixel that its center is drawn at.
pub data Camera { scale: F64, tilt: F64, origin: Vector }

// A tall canvas, such as a phone's, looks down more steeply to make use of its height.
pub fn Camera.fitting(width: F64, height: F64) -> Camera {
  breadth = 2.0 * (room_radius + rim)
  upright = wall_height + rim + plinth
  tilt = ((breadth * height / width - upright) / (2.0 * room_radius)).clamp(0.54, 0.95)
  scale = min(width / breadth, height / (2.0 * room_radius * tilt + upright))
  drop = (wall_height + rim - plinth) / 2.0 * scale
  Camera { scale, tilt, origin: Vector { x: width / 2.0, y: height / 2.0 + drop } }
}

// Finds where a place on the floor, or some height above it, is in the picture.
pub fn Camera.project(self, place: Vector, height: F64 = 0.0) -> Vector {
  Vector { x: place.x, y: place.y * @tilt - height }
}

test "the whole room fits a canvas of any shape" {
  (width, height) = each((1000.0, 640.0), (390.0, 560.0), (800.0, 200.0), (300.0, 900.0))
  camera = Camera.fitting(width, height)
  top = camera.project(Vector { y: -room_radius }, height: wall_height)
  bottom = camera.project(Vector { y: room_radius }, height: -plinth)
  expect camera.origin.y + top.y * camera.scale >= 0.0
  expect camera.origin.y + bottom.y * camera.scale <= height + 0.001
  expect room_radius * camera.scale <= width / 2.0
}
