// Computes an animal's outline from a few bones, by walking once around the flesh on them.
import ./vector { Vector }

// A limb with round ends, which tapers from one radius to the other.
pub data Bone { from: Vector, from_radius: F64, to: Vector, to_radius: F64 }

// Bones that come this close are webbed together, which leaves no sharp corner to trip the walk.
const webbing = 4.0
const stride = 0.25
const longest_walk = 8000

pub fn limb(x1: F64, y1: F64, from_radius: F64, x2: F64, y2: F64, to_radius: F64) -> Bone {
  Bone { from: Vector(x1, y1), from_radius, to: Vector(x2, y2), to_radius }
}

pub fn ball(x: F64, y: F64, radius: F64) -> Bone { limb(x, y, radius, x, y, radius) }

// Gives `count` evenly spaced points on the skin, counterclockwise from the tip of the nose.
pub fn trace(bones: [Bone], count: Size) -> List<Vector> {
  path = walk_around(bones)
  List.filled_by(count, i => path[i * path.size / count])
}

fn walk_around(bones: [Bone]) -> List<Vector> {
  nose = bones.map(Bone.front).max_by(tip => tip.x) else panic("an animal needs a bone")
  start = onto_skin(bones, nose)
  var path: List<Vector> = [start], here = start
  for steps in 0..longest_walk {
    here = onto_skin(bones, here + outward(bones, here).turned_left() * stride)
    if steps > 2 and (here - start).length() < stride { return path }
    path.push(here)
  }

  panic("the walk around an animal never came back to its nose")
}

fn Bone.front(self) -> Vector {
  (a, b) = (@from + Vector(@from_radius, 0), @to + Vector(@to_radius, 0))
  if a.x > b.x { a } else { b }
}

fn onto_skin(bones: [Bone], point: Vector) -> Vector {
  point - outward(bones, point) * clearance(bones, point)
}

fn outward(bones: [Bone], point: Vector) -> Vector {
  here = clearance(bones, point)
  across = clearance(bones, point + Vector(0.01, 0)) - here
  up = clearance(bones, point + Vector(0, 0.01)) - here
  Vector(across, up).unit()
}

// How far a point is outside the skin. It's negative inside.
fn clearance(bones: [Bone], point: Vector) -> F64 {
  var nearest = 1000.0
  for bone in bones {
    distance = bone.clearance(point)
    overlap = max(webbing - (nearest - distance).abs(), 0.0)
    nearest = min(nearest, distance) - overlap * overlap / (4.0 * webbing)
  }

  nearest
}

fn Bone.clearance(self, point: Vector) -> F64 {
  axis = @to - @from
  share = ((point - @from).dot(axis) / max(axis.dot(axis), 0.001)).clamp(0.0, 1.0)
  (point - @from.toward(@to, share)).length() - (@from_radius + (@to_radius - @from_radius) * share)
}
