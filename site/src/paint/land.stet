// The sky and the countryside. Here x is measured from the left edge of the canvas.
import ../rules/vector { Vector }
import ./camera { Camera, meadow_depth }
import ./colors { gold }
import ./daylight { Color, Daylight }
import ./pen { Pen, scatter }

const petals = ["#fffdf4", gold, "#ff9fb2"]

pub fn paint_sky(pen: Pen, view: Camera, day: F64) {
  light = Daylight.at(day)
  pen.trace_box(view.size / 2.0, view.size, 0.0)
  middle = light.horizon.toward(light.zenith, 0.68)
  pen.blend(Vector {}, Vector(0, view.size.y), [
    light.horizon.css(), middle.css(), light.zenith.css(),
  ])

  sun = Vector(view.size.x * (0.1 + 0.74 * day), 540.0 + 640.0 * day - 1020.0 * day * day)
  for ring in 1..=3 {
    pen.disc(sun, 36.0 + F64(ring * ring) * 9.0, "rgb(255 244 200 / 0.1)")
  }

  pen.disc(sun, 36.0, "#fff3bd")
}

// `traveled` is how far the cloud has come since the journey began. Far things slide by slowly.
pub fn paint_distance(pen: Pen, view: Camera, light: Daylight, traveled: F64) {
  haze = light.horizon.toward(light.zenith, 0.35)
  paint_ridge(pen, view, traveled * 0.12 + 900.0, 115.0, haze.toward(light.grass, 0.14))
  paint_ridge(pen, view, traveled * 0.3, 58.0, haze.toward(light.grass, 0.5))
  for (index, x) in row(view, traveled * 0.6, 130.0) {
    pen.at(Vector(x, -4), scale: 0.6 + 0.5 * scatter(index, 2), () => {
      kind = scatter(index, 3)
      leaves = light.grass.darker(0.15 + 0.3 * kind).toward(haze, 0.2)
      if kind < 0.55 { paint_tree(pen, leaves) } else if kind < 0.66 { paint_cottage(pen, light) }
    })
  }
}

pub fn paint_meadow(pen: Pen, view: Camera, light: Daylight, traveled: F64) {
  pen.trace_box(Vector(0, -meadow_depth), Vector(view.size.x, meadow_depth + 1.0), 0.0)
  pen.blend(Vector {}, Vector(0, -meadow_depth), [
    light.grass.css(),
    light.grass.darker(0.22).css(),
  ])
  stalk = light.grass.darker(0.35).css()
  for (index, x) in row(view, traveled, 38.0) {
    root = Vector(x, -14.0 - 82.0 * scatter(index, 4))
    pen.line([root + Vector(-4, 7), root, root + Vector(2, 10)], 1.8, stalk)
    if index % 2 == 0 {
      pen.disc(root + Vector(2, 11), 3.4, petals[index.floor_mod(3)])
    }
  }
}

// The things in an endless, uneven row that are in view, each with its number and its x.
fn row(view: Camera, slid: F64, spacing: F64) -> List<(Int, F64)> {
  first = (slid / spacing).floor().to_int_clamped() - 2
  List.filled_by((view.size.x / spacing).to_int_clamped(0, 500) + 5, i => {
    (first + i, (F64(first + i) + scatter(first + i, 1)) * spacing - slid)
  })
}

fn paint_ridge(pen: Pen, view: Camera, slid: F64, height: F64, color: Color) {
  crest = List.filled_by(81, i => {
    x = view.size.x * F64(i) / 80.0
    swell = ((x + slid) / 190.0).sin() * 0.3 + ((x + slid) / 83.0).sin() * 0.12
    Vector(x, height * (1.0 + swell))
  })

  pen.shape(crest + [Vector(view.size.x, -1), Vector(0, -1)], color.css())
}

fn paint_tree(pen: Pen, leaves: Color) {
  pen.line([Vector {}, Vector(0, 30)], 6.0, leaves.darker(0.5).css())
  pen.disc(Vector(-14, 38), 17.0, leaves.css())
  pen.disc(Vector(14, 40), 18.0, leaves.css())
  pen.disc(Vector(0, 56), 20.0, leaves.css())
}

fn paint_cottage(pen: Pen, light: Daylight) {
  pen.box(Vector(0, 16), Vector(28, 16), 0.0, light.cloud.toward(light.horizon, 0.4).css())
  pen.shape([Vector(-34, 30), Vector(34, 30), Vector(22, 52), Vector(-22, 52)], "#c9776a")
  for x in [-14.0, 14.0] { pen.box(Vector(x, 18), Vector(5, 5), 1.0, "#7f9cb8") }
}
