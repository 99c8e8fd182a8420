// What a patch of weather does to the puffs that are in it.
import ./polygon
import ./vector { Vector }

pub table Weather | direction: Vector | speed: F64 {
  tailwind        | Vector(1, 0)      | 1.3
  headwind        | Vector(-1, 0)     | 1.0
  updraft         | Vector(0, 1)      | 4.0
  downdraft       | Vector(0, -1)     | 4.0
  sunbeam         | Vector(0, 0)      | 1.2
  mist            | Vector(0, 0)      | 0.0
}

// A box of sky. `half` is half of its width and half of its height.
pub data Patch { weather: Weather, center: Vector, half: Vector }

// Weather fades in over this distance, half inside its box and half outside.
const soft_edge = 26.0
const ticks_to_smooth = 5.0

// From 0 outside the patch to 1 well inside it.
pub fn Patch.strength_at(self, point: Vector) -> F64 {
  fade(point.x - @center.x, @half.x) * fade(point.y - @center.y, @half.y)
}

fn fade(offset: F64, half: F64) -> F64 { ((half - offset.abs()) / soft_edge + 0.5).clamp(0.0, 1.0) }

// How far each puff of a ring is moved by `dose` ticks of this weather at its full strength.
pub fn Patch.moves(self, ring: [Vector], dose: F64) -> List<Vector> {
  claim result.size == ring.size

  match @weather {
    :sunbeam => @melting(ring, dose)
    :mist => @smoothing(ring, dose, is_melting: false)
    else => @stretching(ring, dose)
  }
}

// A wind leaves the upwind end of the cloud where it is, and pulls hardest on the downwind end.
fn Patch.stretching(self, ring: [Vector], dose: F64) -> List<Vector> {
  direction = @weather.direction
  var upwind = F64.infinity(), downwind = -F64.infinity()
  for puff in ring {
    if @is_in_line_with(puff) {
      upwind = min(upwind, puff.dot(direction))
      downwind = max(downwind, puff.dot(direction))
    }
  }

  if upwind > downwind { return List.filled(ring.size, Vector {}) }
  ring.map(puff => {
    share = (puff.dot(direction) - upwind) / max(downwind - upwind, 1.0)
    direction * (@weather.speed * dose * share * share * @strength_at(puff))
  })
}

fn Patch.is_in_line_with(self, point: Vector) -> Bool {
  sideways = @weather.direction.turned_left()
  fade((point - @center).dot(sideways), @half.dot(sideways).abs()) > 0.0
}

// The sun rounds off whatever it shines on, and shrinks it toward the cloud's middle.
fn Patch.melting(self, ring: [Vector], dose: F64) -> List<Vector> {
  body = polygon.bulk(ring)
  rounding = @smoothing(ring, dose, is_melting: true)
  List.filled_by(ring.size, i => {
    inward = (body.center - ring[i]) / body.side
    rounding[i] + inward * (@weather.speed * dose * @strength_at(ring[i]))
  })
}

// Draws each puff toward the line between its neighbors. The sun does so where the cloud juts out,
// which melts its tips, and mist does so where it's hollow, which fills its gaps.
fn Patch.smoothing(self, ring: [Vector], dose: F64, is_melting: Bool) -> List<Vector> {
  List.filled_by(ring.size, i => {
    (before, after) = (ring[(i + ring.size - 1) % ring.size], ring[(i + 1) % ring.size])
    juts_out = (ring[i] - before).cross(after - ring[i]) > 0.0
    if juts_out != is_melting { return Vector {} }
    share = min(dose * @strength_at(ring[i]) / ticks_to_smooth, 1.0)
    (before.toward(after, 0.5) - ring[i]) * share
  })
}

pub fn Weather.is_column(self) -> Bool { self is :updraft | :downdraft | :sunbeam }
