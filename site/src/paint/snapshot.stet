// A small picture of the cloud as it once was.
import ../rules/naming { Spot }
import ../rules/vector { Vector }
import ./daylight { Daylight }
import ./pen { Pen }
import ./puffs

const least_view = Vector(380, 290)
const margin = 30.0

pub fn paint(pen: Pen, pixels: Vector, outline: [Spot], day: F64) {
  shape = naming.shape_of(outline)
  var view = least_view
  for puff in shape {
    view.x = max(view.x, 2.0 * (puff.x.abs() + margin))
    view.y = max(view.y, 2.0 * (puff.y.abs() + margin))
  }

  light = Daylight.at(day)
  pen.aim(pixels / 2.0, 1.0)
  pen.trace_box(Vector {}, pixels, 0.0)
  pen.blend(Vector(0, -pixels.y), Vector(0, pixels.y / 2.0), [
    light.horizon.css(), light.zenith.css(),
  ])
  pen.aim(pixels / 2.0, min(pixels.x / view.x, pixels.y / view.y))
  puffs.paint_cloud(pen, shape, light, 0.0, 0.0)
}
