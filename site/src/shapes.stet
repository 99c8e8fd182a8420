// Small pictures of animals and clouds, for the panels around the sky.
import ./rules/animals { Animal }
import ./rules/gallery
import ./rules/vector { Vector }

// In an SVG, y points down.
fn points(shape: [Vector]) -> Text {
  shape.map(point => "{point.x.to_fixed(1)},{(-point.y).to_fixed(1)}").join(" ")
}

// Half of the width and the height of a box that's centered on the shape's middle, and holds it.
fn frame(shape: [Vector]) -> Vector {
  var half = Vector {}
  for point in shape {
    half = Vector(max(half.x, point.x.abs()), max(half.y, point.y.abs()))
  }

  half
}

pub view Silhouette(animal: Animal) {
  live half = frame(gallery.silhouette(animal))

  <svg
    class="silhouette"
    viewBox="{-@half.x} {-@half.y} {@half.x * 2.0} {@half.y * 2.0}"
    aria-hidden="true"
  >
    <polygon points={points(gallery.silhouette(animal))}/>
  </svg>
}
