// Says what each kind of weather does, as it comes near.
import ../rules/leg { Stretch }
import ../rules/vector { Vector }
import ../rules/weather { Weather }
import ./pen { Pen }

// A label stays below this height, which every screen shows.
const ceiling = 650.0

table effect(weather: Weather) -> Str {
  :tailwind  => "pulls out a nose"
  :headwind  => "pulls out a tail"
  :updraft   => "lifts a neck or a wing"
  :downdraft => "lets down a leg"
  :sunbeam   => "melts what sticks out"
  :mist      => "fills in hollows"
}

pub fn paint(pen: Pen, stretch: Stretch) {
  match stretch.feature {
    :hill(hill) =>
      write_label(pen, "hilltop", "brush it, and your top rains off", Vector(hill.x, 110))
    :patch(patch) => {
      clear = max(patch.center.y + patch.half.y, F64(stretch.move.height)) + 44.0
      place = Vector(patch.center.x, min(clear, ceiling))
      write_label(pen, patch.weather.name, effect(patch.weather), place)
    }
  }
}

fn write_label(pen: Pen, title: Str, words: Str, place: Vector) {
  pen.box(place, Vector(pen.width_of(words, 20.0) / 2.0 + 14.0, 28), 14.0, "rgb(22 44 84 / 0.55)")
  pen.write(title.upper_ascii(), place + Vector(0, 12), 15.0, "#ffe9a8")
  pen.write(words, place + Vector(0, -10), 20.0, "white")
}
