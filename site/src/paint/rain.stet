// A raindrop falls for each puff that the cloud loses to a hill.
import ../rules/vector { Vector }
import ./pen { Pen, scatter }

// How far the cloud drifts while a drop falls out of sight.
pub const fall = 130

// `fell_at` is how far along the cloud was when it let go.
pub data Drop { from: Vector, fell_at: Int }

pub fn Drop.paint(self, pen: Pen, cloud_x: F64) {
  age = (cloud_x - F64(@fell_at)) / F64(fall)
  flung = Vector(240.0 * scatter(@fell_at, 8) - 30.0, 110.0 - 460.0 * age)
  pen.faded(3.0 - 3.0 * age, () => pen.at(@from + flung * age, () => {
    pen.disc(Vector {}, 5.0, "#2f7fd8")
    pen.shape([Vector(-4.5, 2), Vector(4.5, 2), Vector(0, 12)], "#2f7fd8")
  }))
}
