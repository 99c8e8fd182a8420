// How large and how small a ring of puffs may be. Each is measured from the cloud's middle.
import ./polygon
import ./silhouettes
import ./vector { Vector }

// How far the cloud can be stretched, which keeps all of it in the sky.
pub const reach = Vector(250, 190)

// A tenth of the rabbit at dawn, and one more for the rounding of its outline.
const least_span = Vector(21, 25)

// Some two puffs are far enough apart across, and some two from top to bottom.
pub fn has_body(puffs: [Vector]) -> Bool {
  puffs.any(a => puffs.any(b => (a.x - b.x).abs() >= least_span.x))
    and puffs.any(a => puffs.any(b => (a.y - b.y).abs() >= least_span.y))
}

// The same ring, centered, at a cloud's usual area and within reach. That may leave it no body,
// since a tangle can enclose too little to be resized.
pub fn pulled_together(puffs: [Vector]) -> List<Vector> {
  polygon.resized(puffs, silhouettes.side).map(within_reach)
}

pub fn within_reach(puff: Vector) -> Vector {
  Vector(puff.x.clamp(-reach.x, reach.x), puff.y.clamp(-reach.y, reach.y))
}
