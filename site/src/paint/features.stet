// The winds, the sunbeams, the mist and the hills, in the course's own coordinates.
import math { pi }
import ../rules/course { Feature, Hill, hill_radius }
import ../rules/vector { Vector }
import ../rules/weather { Patch, Weather }
import ./daylight { Color, Daylight }
import ./pen { Pen, scatter }

// How solid a patch looks, from one of its ends to the other.
const veil_profile = [0.0, 0.85, 1.0, 1.0, 1.0, 0.85, 0.0]

table tint(weather: Weather) -> Color {
  :tailwind  => Color(0x7cf0d0)
  :headwind  => Color(0xcfa4fa)
  :updraft   => Color(0xffa583)
  :downdraft => Color(0x3f58bd)
  :sunbeam   => Color(0xffe872)
  :mist      => Color(0xffffff)
}

pub fn paint_feature(pen: Pen, feature: Feature, light: Daylight, seconds: F64) {
  match feature {
    :hill(hill) => paint_hill(pen, hill, light)
    :patch(patch) => {
      paint_veil(pen, patch, seconds)
      pen.at(patch.center, () => match patch.weather {
        :sunbeam => paint_sparkles(pen, patch.half, seconds)
        :mist => paint_wisps(pen, patch.half, seconds)
        else => paint_gusts(pen, patch, seconds)
      })
    }
  }
}

// A patch's color, as a few rippling ribbons that overlap to give it a soft edge.
pub fn paint_veil(pen: Pen, patch: Patch, seconds: F64) {
  flow = match patch.weather {
    :sunbeam => Vector(0, -1)
    :mist => Vector(1, 0)
    else => patch.weather.direction
  }

  length = flow * (patch.half.dot(flow).abs() + 20.0)
  breadth = patch.half.dot(flow.turned_left()).abs() + 8.0
  density = if patch.weather == :mist { 0.1 } else { 0.22 }
  ripple = if patch.weather == :sunbeam { 0.0 } else { 6.0 }
  colors = veil_profile.map(share => tint(patch.weather).css(opacity: share * density))
  pen.at(patch.center, () => {
    for layer in [0.0, 1.0, 2.0, 3.0] {
      pen.trace(ribbon(length, breadth - 5.0 * layer, ripple, layer * 0.9 - seconds * 2.5))
      pen.blend(-length, length, colors)
    }
  })
}

fn ribbon(length: Vector, breadth: F64, ripple: F64, phase: F64) -> List<Vector> {
  sideways = length.unit().turned_left()
  spine = List.filled_by(25, i => {
    length * (F64(i) / 12.0 - 1.0) + sideways * ((F64(i) * 0.45 + phase).sin() * ripple)
  })

  spine.map(it => it + sideways * breadth) + spine.reversed().map(it => it - sideways * breadth)
}

fn paint_gusts(pen: Pen, patch: Patch, seconds: F64) {
  direction = patch.weather.direction
  sideways = direction.turned_left()
  (length, breadth) = (patch.half.dot(direction).abs(), patch.half.dot(sideways).abs())
  gusts = 6 + (breadth / 5.0).to_int_clamped(0, 20)
  for i in 0..gusts {
    progress = (F64(i) * 0.618 + seconds * 0.6).floor_mod(1.0)
    lane = (2.0 * F64(i) / F64(gusts - 1) - 1.0) * (breadth - 8.0)
    tip = direction * ((2.0 * progress - 1.0) * (length - 20.0) + 20.0) + sideways * lane
    pen.faded((progress * pi).sin() * 1.4, () => paint_arrow(pen, tip, direction))
  }
}

fn paint_arrow(pen: Pen, tip: Vector, direction: Vector) {
  (neck, barb) = (tip - direction * 7.0, direction.turned_left() * 5.0)
  pen.line([tip - direction * 44.0, tip, neck + barb, tip, neck - barb], 2.4, "white")
}

fn paint_sparkles(pen: Pen, half: Vector, seconds: F64) {
  for i in 0..14 {
    spot =
      Vector((scatter(i, 6) * 2.0 - 1.0) * (half.x - 9.0), (F64(i) / 6.5 - 1.0) * (half.y - 14.0))
    size = 4.5 + 3.5 * (seconds * 3.0 + F64(i) * 2.4).sin()
    for arm in [Vector(size, 0), Vector(0, size)] {
      pen.line([spot - arm, spot + arm], 2.2, "#fffdf0")
    }
  }
}

fn paint_wisps(pen: Pen, half: Vector, seconds: F64) {
  for i in 0..12 {
    sway = (seconds * 0.4 + F64(i) * 2.4).sin() * (half.x - 70.0)
    level = (F64(i) / 5.5 - 1.0) * (half.y - 7.0)
    pen.box(
      Vector(sway, level),
      Vector(50.0 + 25.0 * scatter(i, 7), 7),
      7.0,
      tint(:mist).css(opacity: 0.3),
    )
  }
}

fn paint_hill(pen: Pen, hill: Hill, light: Daylight) {
  pen.trace(List.filled_by(61, i => {
    x = hill.x + hill_radius * (F64(i) / 30.0 - 1.0)
    Vector(x, hill.height_at(x))
  }))

  pen.blend(Vector {}, Vector(0, hill.top), [
    light.grass.css(),
    light.grass.toward(Color(0xe9f29a), 0.45).css(),
  ])
  for spot in [Vector(-112, 42), Vector(-70, 22), Vector(96, 50), Vector(14, 160)] {
    pen.at(spot + Vector(hill.x, 0), () => paint_sheep(pen, light))
  }
}

fn paint_sheep(pen: Pen, light: Daylight) {
  pen.line([Vector(-5, -10), Vector(-5, 0), Vector(5, 0), Vector(5, -10)], 2.0, "#43404a")
  pen.oval(Vector {}, Vector(10, 7), light.cloud.css())
  pen.disc(Vector(10, 2), 3.8, "#43404a")
}
