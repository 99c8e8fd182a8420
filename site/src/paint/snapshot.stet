// A still picture of the cloud as it once was, or of an animal.
import ../rules/animals { Animal }
import ../rules/course { picnics }
import ../rules/flipbook { Sighting }
import ../rules/naming { Spot }
import ../rules/silhouettes
import ../rules/vector { Vector }
import ./daylight { Daylight }
import ./doodles
import ./pen { Pen }
import ./puffs

const least_view = Vector(380, 290)
const margin = 30.0

pub type Subject = cloud(outline: List<Spot>, picnic: Int, crayon: Animal?) | animal(Animal)

pub fn Subject.of(page: Sighting, has_crayon: Bool = true) -> Subject {
  claim result is :cloud(outline, _, crayon)
    and outline == page.outline
    and crayon == if has_crayon { some(naming.name(outline)) } else { none }

  :cloud(page.outline, page.picnic, if has_crayon { page.name } else { none })
}

pub fn Subject.paint(self, pen: Pen, pixels: Vector) {
  claim if self is :cloud(_, _, _) { puffs.paint_cloud called }
  claim before puffs.paint_cloud(_, ring, _, _, _) {
    self is :cloud(outline, _, _) and identical(ring, naming.shape_of(outline))
  }

  claim if self is not :cloud(_, _, none) { doodles.paint called }
  claim before doodles.paint(_, drawn, _) {
    match self {
      :cloud(_, _, crayon) => crayon == drawn
      :animal(animal) => animal == drawn
    }
  }

  match self {
    :cloud(outline, picnic, crayon) => {
      shape = naming.shape_of(outline)
      light = Daylight.at(F64(picnic) / F64(picnics))
      frame(pen, pixels, @view(), [light.horizon.css(), light.zenith.css()])
      puffs.paint_cloud(pen, shape, light, 0.0, 0.0)
      if crayon is some(animal) { doodles.paint(pen, animal, 1.0) }
    }
    :animal(animal) => {
      frame(pen, pixels, @view(), ["#ffffff", "#ffffff"])
      doodles.paint(pen, animal, 1.0)
    }
  }
}

// The width and the height of sky that the picture has to show, around the subject's middle.
pub fn Subject.view(self) -> Vector {
  points: List<Vector> = match self {
    :cloud(outline, _, none) => naming.shape_of(outline)
    :cloud(outline, _, some(animal)) => naming.shape_of(outline) + silhouettes.of(animal)
    :animal(animal) => silhouettes.of(animal)
  }

  var view = least_view
  for point in points {
    view.x = max(view.x, 2.0 * (point.x.abs() + margin))
    view.y = max(view.y, 2.0 * (point.y.abs() + margin))
  }

  view
}

// Paints the backdrop, and aims the pen so that all of the view will show.
fn frame(pen: Pen, pixels: Vector, view: Vector, backdrop: [Text]) {
  pen.aim(pixels / 2.0, 1.0)
  pen.trace_box(Vector {}, pixels, 0.0)
  pen.blend(Vector(0, -pixels.y), Vector(0, pixels.y / 2.0), backdrop)
  pen.aim(pixels / 2.0, min(pixels.x / view.x, pixels.y / view.y))
}
