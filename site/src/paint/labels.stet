// Says what each kind of weather does, as it comes near.
import ../rules/leg { Stretch }
import ../rules/vector { Vector }
import ../rules/weather { Patch, Weather }
import ./pen { Pen }

// A label stays below this height, which every screen shows.
const ceiling = 650.0

const half_height = 28.0

table effect(weather: Weather) -> Str {
  :tailwind  => "pulls out a nose"
  :headwind  => "pulls out a tail"
  :updraft   => "lifts a neck or a wing"
  :downdraft => "lets down a leg"
  :sunbeam   => "melts what sticks out"
  :mist      => "fills in hollows"
}

data Label { title: Text, words: Text, place: Vector }

pub fn paint(pen: Pen, stretch: Stretch) {
  // Each patch of weather is named, and that includes a spare layer.
  claim write_label.calls.size == stretch.features().size
  claim if stretch.feature is :patch(patch) { is_labeled(patch.weather) }
  claim if stretch.spare is some(layer) { is_labeled(layer.weather) }

  write_label(pen, main_label(stretch))
  if stretch.spare is some(layer) { write_label(pen, spare_label(layer)) }
}

spec fn is_labeled(weather: Weather) -> Bool {
  any write_label(_, label) returned _ {
    label.title == weather.name and label.words == effect(weather)
  }
}

fn main_label(stretch: Stretch) -> Label {
  match stretch.feature {
    :hill(hill) => Label {
      title: "hilltop",
      words: "brush it, and your top rains off",
      place: Vector(hill.x, 110),
    }
    :patch(patch) =>
      label_above(patch, max(patch.center.y + patch.half.y, F64(stretch.move.height)))
  }
}

// The trail doesn't come near a spare layer, so its label only has to clear the layer itself.
fn spare_label(layer: Patch) -> Label { label_above(layer, layer.center.y + layer.half.y) }

fn label_above(patch: Patch, height: F64) -> Label {
  place = Vector(patch.center.x, min(height + 44.0, ceiling))
  Label { title: patch.weather.name, words: effect(patch.weather), place }
}

fn write_label(pen: Pen, label: Label) {
  half = Vector(pen.width_of(label.words, 20.0) / 2.0 + 14.0, half_height)
  pen.box(label.place, half, 14.0, "rgb(22 44 84 / 0.55)")
  pen.write(label.title.upper_ascii(), label.place + Vector(0, 12), 15.0, "#ffe9a8")
  pen.write(label.words, label.place + Vector(0, -10), 20.0, "white")
}
