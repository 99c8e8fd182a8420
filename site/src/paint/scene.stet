// Paints one frame of the game, from the back to the front.
import ../rules/course { picnics }
import ../rules/flight { drift }
import ../rules/journey { Journey }
import ../rules/vector { Vector }
import ./bubbles
import ./camera { Camera, meadow_depth }
import ./children
import ./daylight { Daylight }
import ./doodles
import ./features
import ./guides
import ./labels
import ./land
import ./pen { Pen }
import ./puffs
import ./rain { Drop }

pub data Scene {
  journey: read Journey,
  drops: [Drop],
  shows_trail: Bool,
  is_flying: Bool,
  crayon: F64,       // How much of the named animal has been drawn over the cloud, from 0 to 1.
  spare_ticks: F64,  // The scenery slides on between ticks, which keeps it smooth on any screen.
  seconds: F64,      // This drives whatever moves just for show.
}

pub fn Scene.paint(self, pen: Pen) {
  claim puffs.paint_cloud called and guides.paint_wish called and bubbles.say called
  claim Scene.paint_course called
  claim if @shows_trail { guides.paint_trail called } else { guides.paint_trail never called }

  // Whatever the children shout or draw is their name for the cloud.
  claim before bubbles.say(_, name, _) { name == @journey.latest().name }
  claim before doodles.paint(_, animal, _) { animal == @journey.latest().name }

  // The dashes and the daydream are of this leg's wish, and the trail is of its trial flight.
  claim before guides.paint_wish(_, wish, is_granted) {
    wish == @journey.leg.wish and is_granted == (@journey.latest().name == wish)
  }

  claim before bubbles.paint_daydream(_, wish) { wish == @journey.leg.wish }
  claim before guides.paint_trail(_, plan) { identical(plan, @journey.leg.plan) }
  claim before puffs.paint_cloud(_, ring, _, _, _) { identical(ring, @journey.flight.cloud.puffs) }

  pixels = pen.fit()
  view = Camera(pixels)
  x = F64(@journey.flight.x) + @spare_ticks * F64(drift)
  traveled = F64((@journey.picnic() - 1) * course.length) + x
  day = traveled / F64(picnics * course.length)
  light = Daylight.at(day)

  pen.aim(Vector(0, pixels.y - meadow_depth * view.scale), view.scale)
  land.paint_sky(pen, view, day)
  land.paint_distance(pen, view, light, traveled)
  land.paint_meadow(pen, view, light, traveled)
  pen.at(Vector(view.lead - x, 0), () => {
    pen.faded(@weather_opacity(), () => @paint_course(pen, view, light))
    pen.at(Vector(x, @journey.flight.height), () => @paint_cloud(pen, light))
    pen.faded(@weather_opacity(), () => @paint_guides(pen, x))
    for drop in @drops { drop.paint(pen, x) }
    @paint_children(pen, x)
  })
}

// The weather clears for each picnic, so one leg's can give way to the next's unseen.
fn Scene.weather_opacity(self) -> F64 {
  F64(min(@journey.flight.x, course.length - @journey.flight.x)) / 70.0
}

fn Scene.paint_course(self, pen: Pen, view: Camera, light: Daylight) {
  // All the weather of a stretch that's in view is painted and labeled, with its spare layer.
  claim every index, stretch in @journey.leg.plan {
    if view.shows(course.middle_of(index) - F64(@journey.flight.x), F64(course.stretch_length)) {
      every feature in stretch.features() {
        any features.paint_feature(_, painted, _, _) returned _ { identical(painted, feature) }
      } and any labels.paint(_, labeled) returned _ { identical(labeled, stretch) }
    }
  }

  for index, stretch in @journey.leg.plan {
    ahead = course.middle_of(index) - F64(@journey.flight.x)
    if not view.shows(ahead, F64(course.stretch_length)) { continue }
    for feature in stretch.features() { features.paint_feature(pen, feature, light, @seconds) }

    // A label gets out of the way before the cloud reaches it.
    pen.faded((ahead - 140.0) / 100.0, () => labels.paint(pen, stretch))
  }
}

fn Scene.paint_cloud(self, pen: Pen, light: Daylight) {
  flown = @journey.flight
  puffs.paint_cloud(pen, flown.cloud.puffs, light, flown.puffiness, @seconds)
  if @crayon > 0.0 { doodles.paint(pen, @journey.latest().name, @crayon) }
}

fn Scene.paint_guides(self, pen: Pen, x: F64) {
  (flown, plan, wish) = (@journey.flight, @journey.leg.plan, @journey.leg.wish)

  // The weather tints whatever part of the cloud it has hold of.
  for feature in plan[course.stretch_at(flown.x)].features() {
    :patch(patch) = feature else continue
    pen.faded(0.5 * flown.puffiness, () => features.paint_veil(pen, patch, @seconds))
  }

  if @shows_trail { guides.paint_trail(pen, plan) }
  pen.at(Vector(x, flown.height), () => {
    guides.paint_wish(pen, wish, @journey.latest().name == wish)
    if @shows_trail { guides.paint_bead(pen, flown.puffiness) }
  })
}

fn Scene.paint_children(self, pen: Pen, x: F64) {
  (number, wish, name) = (@journey.picnic(), @journey.leg.wish, @journey.latest().name)
  seen = if @journey.has_arrived() { some(name) } else { none }
  if number > 1 { children.paint_picnic(pen, number - 1, none, none, @seconds) }
  pen.at(
    Vector(F64(course.length), 0),
    () => children.paint_picnic(pen, number, wish, seen, @seconds),
  )
  pen.at(Vector(x, 0), () => children.paint_chasers(pen, name, @is_flying, seen == wish, @seconds))
}
