// Paints one frame of the game, from the back to the front.
import ../rules/course
import ../rules/journey { Journey, picnics }
import ../rules/vector { Vector }
import ./camera { Camera, meadow_depth }
import ./daylight { Daylight }
import ./land
import ./pen { Pen }
import ./puffs

pub fn paint(pen: Pen, journey: Journey, seconds: F64) {
  pixels = pen.fit()
  view = Camera(pixels)
  flight = journey.flight
  traveled = F64((journey.picnic() - 1) * course.length + flight.x)
  day = traveled / F64(picnics * course.length)
  light = Daylight.at(day)

  pen.aim(Vector(0, pixels.y - meadow_depth * view.scale), view.scale)
  land.paint_sky(pen, view, day)
  land.paint_distance(pen, view, light, traveled)
  land.paint_meadow(pen, view, light, traveled)
  pen.at(Vector(view.lead, flight.height), () => {
    puffs.paint_cloud(pen, flight.cloud.puffs, light, flight.puffiness, seconds)
  })
}
