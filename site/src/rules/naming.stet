// How the children decide what a cloud looks like.
import json { Json }
import ./animals { Animal }
import ./polygon
import ./silhouettes
import ./vector { Vector }

// A point of an outline, as it's seen in the sky. Whole numbers subtract exactly, so where the
// outline sits can't leave even a rounding error in its shape.
pub data Spot { x: Int, y: Int }
pub Spot is Json

pub type Percent = Int where 0 <= it <= 100

// Two shapes that differ by this much are 50% alike.
const half_alike = 100_000

pub fn Spot.near(point: Vector) -> Spot {
  Spot { x: point.x.round().to_int_clamped(), y: point.y.round().to_int_clamped() }
}

pub fn name(outline: [Spot]) -> Animal {
  // The children name the closest silhouette.
  claim every other: Animal {
    difference(shape_of(outline), result) <= difference(shape_of(outline), other)
  }

  closest(shape_of(outline))
}

// A tie goes to the animal that's first in the gallery.
fn closest(shape: [Vector]) -> Animal {
  Animal.all.min_by(animal => difference(shape, animal)) else panic("the gallery is empty")
}

// Every animal, from the closest to the furthest.
pub fn ranking(outline: [Spot]) -> List<Animal> {
  claim is_permutation(result, Animal.all)
  claim every i in 1..result.size {
    difference(shape_of(outline), result[i - 1]) <= difference(shape_of(outline), result[i])
  }

  shape = shape_of(outline)
  differences = Animal.all.map(animal => difference(shape, animal))
  prove every animal: Animal { differences[Int(animal)] == difference(shape, animal) }
  Animal.all.sorted_by(animal => differences[Int(animal)])
}

pub fn likeness(outline: [Spot], animal: Animal) -> Percent {
  percent(difference(shape_of(outline), animal))
}

fn percent(unlike: Size) -> Percent { 100 * half_alike / (half_alike + unlike) }

// What's left of an outline once its place and its size are forgotten.
pub fn shape_of(outline: [Spot]) -> List<Vector> {
  polygon.resized(offsets(outline).map(spot => Vector(F64(spot.x), F64(spot.y))), silhouettes.side)
}

fn offsets(outline: [Spot]) -> List<Spot> {
  first = outline.first() else return []
  outline.map(spot => Spot { x: spot.x - first.x, y: spot.y - first.y })
}

// It's measured both ways, so that a missing snout counts as much as a spare ear.
pub fn difference(shape: [Vector], animal: Animal) -> Size {
  (seen, known) = (strokes(shape), strokes(silhouettes.of(animal)))
  strays = mean_square_gap(seen, known) + mean_square_gap(known, seen)
  (strays * 50.0).to_int_clamped(0, 1_000_000_000)
}

// A bit of an outline, and the way that it runs. Without that, a belly could pass for a back.
data Stroke { at: Vector, heading: Vector = Vector {} }

// Strokes that run opposite ways are as unlike as those that are twice this far apart.
const heading_weight = 20.0

const strokes_per_shape = 96

// They're evenly spaced, so a part of the outline counts by its length and not by its puffs.
fn strokes(shape: [Vector]) -> List<Stroke> {
  ring = polygon.spread(shape, strokes_per_shape)
  List.filled_by(ring.size, i => {
    chord = ring[(i + 1) % ring.size] - ring[(i + ring.size - 1) % ring.size]

    // Where the outline doubles straight back, the chord is only rounding error, and has no
    // heading.
    Stroke { at: ring[i], heading: chord / max(chord.length(), 1.0) * heading_weight }
  })
}

// Averages the square of the distance from each stroke to the nearest of the others.
fn mean_square_gap(these: [Stroke], others: [Stroke]) -> F64 {
  var total = 0.0
  for stroke in these {
    var nearest = 1e12
    for other in others {
      square = square_gap(stroke.at, other.at) + square_gap(stroke.heading, other.heading)
      if square < nearest { nearest = square }
    }

    total += nearest
  }

  total / F64(max(these.size, 1))
}

fn square_gap(a: Vector, b: Vector) -> F64 { (a.x - b.x) * (a.x - b.x) + (a.y - b.y) * (a.y - b.y) }

// An outline gets the same name, and the same scores, wherever it sits in the sky.
pub proof fn place_never_matters(here: [Spot], there: [Spot], across: Int, up: Int, a: Animal) {
  require there.size == here.size
  require every i in 0..here.size {
    there[i].x == here[i].x + across and there[i].y == here[i].y + up
  }

  claim name(there) == name(here)
  claim likeness(there, a) == likeness(here, a)

  prove offsets(there) == offsets(here)
}

// A player is never shown a higher score for an animal than for the one that the children named.
pub proof fn no_score_beats_the_name(outline: [Spot], other: Animal) {
  claim likeness(outline, other) <= likeness(outline, name(outline))
}
