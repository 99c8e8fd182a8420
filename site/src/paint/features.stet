// The winds, the sunbeams, the mist and the hills, in the course's own coordinates.
import math { pi }
import ../rules/course { Feature, Hill, hill_radius }
import ../rules/vector { Vector }
import ../rules/weather { Patch, Weather }
import ./daylight { Color, Daylight }
import ./pen { Pen, scatter }

// A label stays below this height, which every screen shows.
const label_ceiling = 655.0

table tint(weather: Weather) -> Color {
  :tailwind  => Color(0xa4ffe6)
  :headwind  => Color(0xdcb4ff)
  :updraft   => Color(0xffb48e)
  :downdraft => Color(0x2a3f9e)
  :sunbeam   => Color(0xffe872)
  :mist      => Color(0xffffff)
}

table effect(weather: Weather) -> Str {
  :tailwind  => "pulls out a nose"
  :headwind  => "pulls out a tail"
  :updraft   => "lifts a neck or a wing"
  :downdraft => "lets down a leg"
  :sunbeam   => "melts what sticks out"
  :mist      => "fills in hollows"
}

pub fn paint_feature(pen: Pen, feature: Feature, light: Daylight, seconds: F64) {
  match feature {
    :hill(hill) => paint_hill(pen, hill, light)
    :patch(patch) => pen.at(patch.center, () => match patch.weather {
      :sunbeam => paint_sunbeam(pen, patch.half, seconds)
      :mist => paint_mist(pen, patch.half, seconds)
      else => paint_wind(pen, patch, seconds)
    })
  }
}

pub fn paint_label(pen: Pen, feature: Feature) {
  match feature {
    :hill(hill) => write_label(pen, "hilltop", "brush it to rain off your top", Vector(hill.x, 110))
    :patch(patch) => {
      offset = Vector(0, patch.half.y + 36.0)
      above = patch.center + offset
      place = if above.y < label_ceiling { above } else { patch.center - offset }
      write_label(pen, patch.weather.name, effect(patch.weather), place)
    }
  }
}

fn write_label(pen: Pen, title: Str, words: Str, place: Vector) {
  pen.box(place, Vector(pen.width_of(words, 20.0) / 2.0 + 14.0, 28), 14.0, "rgb(22 44 84 / 0.55)")
  pen.write(title.upper_ascii(), place + Vector(0, 12), 15.0, "#ffe9a8")
  pen.write(words, place + Vector(0, -10), 20.0, "white")
}

fn paint_wind(pen: Pen, patch: Patch, seconds: F64) {
  direction = patch.weather.direction
  sideways = direction.turned_left()
  (length, breadth) = (patch.half.dot(direction).abs(), patch.half.dot(sideways).abs())
  color = tint(patch.weather)
  pen.trace_box(Vector {}, patch.half, 18.0)
  pen.blend(direction * -length, direction * length, [
    color.css(opacity: 0.12),
    color.css(opacity: 0.6),
    color.css(opacity: 0.5),
  ])

  gusts = 6 + (breadth / 5.0).to_int_clamped(0, 20)
  for i in 0..gusts {
    progress = (F64(i) * 0.618 + seconds * (0.45 + 0.3 * scatter(i, 5))).floor_mod(1.0)
    lane = (2.0 * F64(i) / F64(gusts - 1) - 1.0) * (breadth - 8.0)
    tip = direction * ((2.0 * progress - 1.0) * (length - 20.0) + 20.0) + sideways * lane
    pen.faded((progress * pi).sin() * 1.2, () => paint_arrow(pen, tip, direction))
  }
}

fn paint_arrow(pen: Pen, tip: Vector, direction: Vector) {
  (neck, barb) = (tip - direction * 7.0, direction.turned_left() * 5.0)
  pen.line([tip - direction * 44.0, tip, neck + barb, tip, neck - barb], 2.4, "white")
}

fn paint_sunbeam(pen: Pen, half: Vector, seconds: F64) {
  gold = tint(:sunbeam)
  pen.trace_box(Vector {}, half, 18.0)
  pen.blend(Vector(0, half.y), Vector(0, -half.y), [
    gold.css(opacity: 0.45),
    gold.css(opacity: 0.85),
    gold.css(opacity: 0.6),
  ])
  for i in 0..14 {
    spot =
      Vector((scatter(i, 6) * 2.0 - 1.0) * (half.x - 9.0), (F64(i) / 6.5 - 1.0) * (half.y - 14.0))
    size = 4.5 + 3.5 * (seconds * 3.0 + F64(i) * 2.4).sin()
    for arm in [Vector(size, 0), Vector(0, size)] {
      pen.line([spot - arm, spot + arm], 2.2, "#fffdf0")
    }
  }
}

fn paint_mist(pen: Pen, half: Vector, seconds: F64) {
  pen.box(Vector {}, half, 18.0, tint(:mist).css(opacity: 0.18))
  for i in 0..12 {
    sway = (seconds * 0.4 + F64(i) * 2.4).sin() * (half.x - 70.0)
    level = (F64(i) / 5.5 - 1.0) * (half.y - 7.0)
    pen.box(
      Vector(sway, level),
      Vector(50.0 + 25.0 * scatter(i, 7), 7),
      7.0,
      tint(:mist).css(opacity: 0.3),
    )
  }
}

fn paint_hill(pen: Pen, hill: Hill, light: Daylight) {
  pen.trace(List.filled_by(61, i => {
    x = hill.x + hill_radius * (F64(i) / 30.0 - 1.0)
    Vector(x, hill.height_at(x))
  }))

  pen.blend(Vector {}, Vector(0, hill.top), [
    light.grass.css(),
    light.grass.toward(Color(0xe9f29a), 0.45).css(),
  ])
  for spot in [Vector(-112, 42), Vector(-70, 22), Vector(96, 50), Vector(14, 160)] {
    pen.at(spot + Vector(hill.x, 0), () => paint_sheep(pen, light))
  }
}

fn paint_sheep(pen: Pen, light: Daylight) {
  pen.line([Vector(-5, -10), Vector(-5, 0), Vector(5, 0), Vector(5, -10)], 2.0, "#43404a")
  pen.oval(Vector {}, Vector(10, 7), light.cloud.css())
  pen.disc(Vector(10, 2), 3.8, "#43404a")
}
