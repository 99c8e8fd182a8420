// Small pictures of animals and clouds, for the panels around the sky.
import browser
import ./paint/pen { Pen }
import ./paint/snapshot { Subject }
import ./rules/animals { Animal }
import ./rules/silhouettes
import ./rules/vector { Vector }

// In an SVG, y points down.
fn points(shape: [Vector]) -> Text {
  shape.map(point => "{point.x.to_fixed(1)},{(-point.y).to_fixed(1)}").join(" ")
}

// Half of the width and the height of a box that's centered on the shape's middle, and holds it.
fn frame(shape: [Vector]) -> Vector {
  var half = Vector {}
  for point in shape {
    half = Vector(max(half.x, point.x.abs()), max(half.y, point.y.abs()))
  }

  half
}

pub view Silhouette(animal: Animal) {
  live half = frame(silhouettes.of(animal))

  <svg
    class="silhouette"
    viewBox="{-@half.x} {-@half.y} {@half.x * 2.0} {@half.y * 2.0}"
    aria-hidden="true"
  >
    <polygon points={points(silhouettes.of(animal))}/>
  </svg>
}

// `width` is in the canvas's own pixels. The style sheet decides how large it's shown.
pub view Snapshot(subject: Subject, width: Int = 360) {
  var pen: Pen? = none
  live height = width * 3 / 4

  task repaint {
    restart on subject, @pen is none

    ready = @pen else return
    subject.paint(ready, Vector(F64(width), F64(@height)))
  }

  <canvas
    class="snapshot"
    width={width}
    height={@height}
    aria-hidden="true"
    on.mount={@pen = element.get_context("2d").map(context => Pen { context })}
  ></canvas>
}
