// The cloud itself.
import browser
import math { tau }
import ../rules/vector { Vector }
import ./daylight { Daylight }
import ./pen { Pen }

data Billow { center: Vector, radius: F64 }

// Each puff is one bump on the cloud's edge. `seconds` makes them simmer.
pub fn paint_cloud(pen: Pen, ring: [Vector], light: Daylight, puffiness: F64, seconds: F64) {
  billows = List.filled_by(ring.size, i => billow(ring, i, puffiness, seconds))
  trace_billows(pen, billows, Vector {}, 0.0)
  pen.fill(light.shade.css())

  // The body and the billows are filled apart, since a twist in the ring would cut holes in them.
  sunlit = [light.cloud.toward(light.shade, 0.45).css(), light.cloud.css()]
  pen.trace(billows.map(it => it.center))
  pen.blend(Vector(0, -120), Vector(0, 30), sunlit)
  trace_billows(pen, billows, Vector(-1, 3), 2.6)
  pen.blend(Vector(0, -120), Vector(0, 30), sunlit)
}

// A billow is set a little inside the outline, so that what's painted is close to what's judged.
fn billow(ring: [Vector], index: Int, puffiness: F64, seconds: F64) -> Billow {
  puff = ring[index]
  chord = ring[(index + 1) % ring.size] - ring[(index + ring.size - 1) % ring.size]
  simmer = (puff.x / 13.0 + seconds * 0.9).sin() + (puff.y / 11.0 - seconds * 0.7).sin()
  radius = 13.5 + 1.7 * simmer
  Billow {
    center: puff + chord.unit().turned_left() * (radius * 0.5),
    radius: radius * (1.0 + 0.55 * puffiness),
  }
}

fn trace_billows(pen: Pen, billows: [Billow], shift: Vector, shrink: F64) {
  pen.context.begin_path()
  for it in billows {
    (center, radius) = (it.center + shift, it.radius - shrink)
    pen.context.move_to(center.x + radius, center.y)
    pen.context.arc(center.x, center.y, radius, 0, tau)
  }
}
