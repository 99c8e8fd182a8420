import ../rules/naming { Spot }
import ./snapshot { Subject }

// Everywhere that the crayon goes, with whiskers and spouts that are outside the silhouette.
fn marks(animal: Animal) -> List<Vector> {
  (doodle, source) = (doodle_of(animal), silhouettes.source(animal))
  details = doodle.lines.flat_map(line => line) + doodle.spots + [doodle.eye]
  details.map(at => (at - source.center) * (silhouettes.side / source.side))
    + silhouettes.of(animal)
}

// This leaves room for the width of a line or a spot.
fn expect_in_view(subject: Subject, points: [Vector]) {
  half = subject.view() / 2.0
  for point in points {
    expect point.x.abs() + 10.0 < half.x and point.y.abs() + 10.0 < half.y
  }
}

test "a picture holds all of any cloud, and of any animal that's drawn over it" (
  body: Animal,
  stretch: u8,
  animal: Animal,
) {
  outline =
    silhouettes.of(body).map(at => Spot.near(Vector(at.x * (0.5 + F64(stretch) / 128.0), at.y)))
  expect_in_view(:cloud(outline, 1, animal), naming.shape_of(outline) + marks(animal))
}

test "a picture in the gallery holds all of its animal" {
  animal = each(Animal.all)
  expect_in_view(:animal(animal), marks(animal))
}
