// Measures a closed shape, whose corners are listed counterclockwise.
import ./vector { Vector }

// Where a shape balances, and the side of a square that has the same area.
pub data Bulk { center: Vector, side: F64 }

// A shape with next to no area counts as a speck at its first corner, so a side is never zero.
pub fn bulk(corners: [Vector]) -> Bulk {
  var previous = corners.last() else return Bulk { center: Vector {}, side: 1.0 }
  var area = 0.0, moment = Vector {}
  for corner in corners {
    triangle = previous.cross(corner) / 2.0
    area += triangle
    moment += (previous + corner) * (triangle / 3.0)
    previous = corner
  }

  if area.abs() < 1.0 { return Bulk { center: corners[0], side: 1.0 } }
  Bulk { center: moment / area, side: area.abs().sqrt() }
}

// The same shape, balanced on the origin and with the area of a square of that side.
pub fn resized(corners: [Vector], side: F64) -> List<Vector> {
  found = bulk(corners)
  corners.map(corner => (corner - found.center) * (side / found.side))
}
