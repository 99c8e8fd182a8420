// How the children decide what a cloud looks like.
import ./animals { Animal }
import ./gallery
import ./polygon
import ./vector { Vector }

// A point of an outline, as it's seen in the sky. Whole numbers subtract exactly, so where the
// outline sits can't leave even a rounding error in its shape.
pub data Spot { x: Int, y: Int }

pub type Percent = Int where 0 <= it <= 100

// Two shapes that differ by this much are 50% alike.
const half_alike = 40_000

pub fn Spot.near(point: Vector) -> Spot {
  Spot { x: point.x.round().to_int_clamped(), y: point.y.round().to_int_clamped() }
}

pub fn name(outline: [Spot]) -> Animal {
  // The children name the closest silhouette.
  claim every other: Animal {
    difference(shape_of(outline), result) <= difference(shape_of(outline), other)
  }

  closest(shape_of(outline))
}

// A tie goes to the animal that's first in the gallery.
fn closest(shape: [Vector]) -> Animal {
  Animal.all.min_by(animal => difference(shape, animal)) else panic("the gallery is empty")
}

pub fn likeness(outline: [Spot], animal: Animal) -> Percent {
  percent(difference(shape_of(outline), animal))
}

fn percent(unlike: Size) -> Percent { 100 * half_alike / (half_alike + unlike) }

// What's left of an outline once its place and its size are forgotten.
pub fn shape_of(outline: [Spot]) -> List<Vector> {
  polygon.resized(offsets(outline).map(spot => Vector(F64(spot.x), F64(spot.y))), gallery.side)
}

fn offsets(outline: [Spot]) -> List<Spot> {
  first = outline.first() else return []
  outline.map(spot => Spot { x: spot.x - first.x, y: spot.y - first.y })
}

// It's measured both ways, so that a missing snout counts as much as a spare ear.
pub fn difference(shape: [Vector], animal: Animal) -> Size {
  silhouette = gallery.silhouette(animal)
  strays = mean_square_gap(shape, silhouette) + mean_square_gap(silhouette, shape)
  (strays * 50.0).to_int_clamped(0, 1_000_000_000)
}

// Averages the square of the distance from each point to the nearest of the others.
fn mean_square_gap(points: [Vector], others: [Vector]) -> F64 {
  var total = 0.0
  for point in points {
    var nearest = 1e12
    for other in others {
      (across, up) = (other.x - point.x, other.y - point.y)
      square = across * across + up * up
      if square < nearest { nearest = square }
    }

    total += nearest
  }

  total / F64(max(points.size, 1))
}

// An outline gets the same name, and the same scores, wherever it sits in the sky.
pub proof fn place_never_matters(here: [Spot], there: [Spot], across: Int, up: Int, a: Animal) {
  require there.size == here.size
  require every i in 0..here.size {
    there[i].x == here[i].x + across and there[i].y == here[i].y + up
  }

  claim name(there) == name(here)
  claim likeness(there, a) == likeness(here, a)

  prove offsets(there) == offsets(here)
}

// A player is never shown a higher score for an animal than for the one that the children named.
pub proof fn no_score_beats_the_name(outline: [Spot], other: Animal) {
  claim likeness(outline, other) <= likeness(outline, name(outline))
}
