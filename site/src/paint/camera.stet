// Which part of the world a canvas shows.
import ../rules/vector { Vector }

// How much of the meadow shows below the height of 0.
pub const meadow_depth = 100.0

const least_view = Vector(840, 790)

// `size` is in the world's units, and `lead` is how far the cloud is from the left edge.
pub data Camera { scale: F64, size: Vector, lead: F64 }

pub fn Camera.new(pixels: Vector) -> Camera {
  scale = min(pixels.x / least_view.x, pixels.y / least_view.y)
  size = pixels / scale
  Camera { scale, size, lead: size.x * 0.32 }
}

// The height that's shown this many pixels below the top of the canvas.
pub fn Camera.height_at(self, pixel_y: F64) -> F64 { @size.y - meadow_depth - pixel_y / @scale }

// Whether any of something this wide is in view, when its middle is this far ahead of the cloud.
pub fn Camera.shows(self, ahead: F64, width: F64) -> Bool {
  -width / 2.0 < @lead + ahead < @size.x + width / 2.0
}
