// Measures a closed shape, whose corners are listed counterclockwise.
import ./vector { Vector }

// Where a shape balances, and the side of a square that has the same area.
pub data Bulk { center: Vector, side: F64 }

// A shape with next to no area counts as a speck at its first corner, so a side is never zero.
pub fn bulk(corners: [Vector]) -> Bulk {
  var previous = corners.last() else return Bulk { center: Vector {}, side: 1.0 }
  var area = 0.0, moment = Vector {}
  for corner in corners {
    triangle = previous.cross(corner) / 2.0
    area += triangle
    moment += (previous + corner) * (triangle / 3.0)
    previous = corner
  }

  if area.abs() < 1.0 { return Bulk { center: corners[0], side: 1.0 } }
  Bulk { center: moment / area, side: area.abs().sqrt() }
}

// The same shape, balanced on the origin and with the area of a square of that side.
pub fn resized(corners: [Vector], side: F64) -> List<Vector> {
  found = bulk(corners)
  corners.map(corner => (corner - found.center) * (side / found.side))
}

// `count` points that are evenly spaced around the shape, from its front. A speck has none.
pub fn spread(corners: [Vector], count: Size) -> List<Vector> {
  if corners.is_empty() { return [] }
  first = front(corners)
  path = corners[first..] + corners[..first + 1]
  lengths = List.filled_by(corners.size, i => (path[i + 1] - path[i]).length())
  spacing = lengths.sum() / F64(count)

  var points = List<Vector>(), along = 0.0
  for i, length in lengths {
    while along < length and points.size < count {
      points.push(path[i].toward(path[i + 1], along / length))
      along += spacing
    }

    along -= length
  }

  points
}

// The index of the corner that's furthest to the right. A tie goes to the highest, and then to the
// one whose edge leaves most steeply upward, so it doesn't matter which corner is listed first.
fn front(corners: [Vector]) -> Int {
  ranks = List.filled_by(corners.size, i => {
    edge = corners[(i + 1) % corners.size] - corners[i]
    (corners[i].x, corners[i].y, edge.unit().y)
  })

  var found = 0
  for i, rank in ranks {
    if rank > ranks[found] { found = i }
  }

  found
}
