import ../rules/flight
import ../rules/sketch { Sketch }
import ./camera { Camera }

fn check_labels(stretch: Stretch) {
  sky_top = Camera(Vector(1280, 400)).height_at(0.0)
  main = main_label(stretch)
  expect main.place.y + half_height < sky_top
  layer = stretch.spare else return
  spare = spare_label(layer)
  expect half_height < spare.place.y < sky_top - half_height
  expect (spare.place.y - main.place.y).abs() > 2.0 * half_height

  // It's just above its own layer.
  gap = spare.place.y - half_height - (layer.center.y + layer.half.y)
  expect spare.place.x == layer.center.x and 0.0 < gap < 20.0
}

test "a stretch's labels are clear of each other, and within the sky" {
  weather = each(Weather.all.map(it => some(it)) + [none])
  breadth = each(0.0, 0.5, 1.0)
  for height in flight.lowest..=flight.highest {
    // The search aims at a puff, and can nudge that aim a little beyond the cloud's reach.
    for aim in -300..301 by 5 {
      sketch = Sketch { weather, aim: Vector(0, F64(aim)), breadth, force: 0.5 }
      check_labels(sketch.stretch(1, height))
    }
  }
}

test "a spare layer is labeled for its own wind" {
  sketch = Sketch { weather: :mist, aim: Vector {}, breadth: 0.5, force: 0.5 }
  labels = [0, 1].filter_map(index => sketch.stretch(index, 300).spare).map(spare_label)
  expect labels.map(label => "{label.title}, {label.words}")
    == ["tailwind, pulls out a nose", "headwind, pulls out a tail"]
}
