fn outline_of(animal: Animal, scale: F64, place: Vector) -> List<Spot> {
  gallery.silhouette(animal).map(point => Spot.near(point * scale + place))
}

test "each animal is known at any size, anywhere in the sky" {
  animal = each(Animal.all)
  outline = outline_of(animal, each(0.5, 3.0), each(Vector(0, 0), Vector(90_000, -700)))
  expect name(outline) == animal
  expect likeness(outline, animal) >= 99
}

test "a long flat streak is a crocodile, and a tall one is a giraffe" {
  oval = List.filled_by(60, i => Vector((F64(i) * 0.1047).cos(), (F64(i) * 0.1047).sin()))
  expect name(oval.map(p => Spot.near(Vector(p.x * 300.0, p.y * 45.0)))) == :crocodile
  expect name(oval.map(p => Spot.near(Vector(p.x * 60.0, p.y * 250.0)))) == :giraffe
}

test "a gap is measured to the nearest point" {
  these = [Vector(0, 0), Vector(10, 0)].map(at => Stroke { at })
  others = [Vector(3, 4), Vector(10, 1), Vector(99, 99)].map(at => Stroke { at })
  expect mean_square_gap(these, others) == 13.0
}

test "an outline that's inside out differs, though it has the same points" {
  expect difference(gallery.silhouette(:swan).reversed(), :swan) > 50_000
}

test "half of an animal differs from it, and so does the animal with a spike" {
  whole = gallery.silhouette(:swan)
  expect difference(whole, :swan) == 0
  expect difference(whole[..48], :swan) > 10_000
  expect difference(whole + [Vector(0, 400)], :swan) > 10_000
}

test "even a speck or nothing at all gets a name" {
  outline: List<Spot> = each([], [Spot { x: 5, y: 5 }])
  expect likeness(outline, name(outline)) < 20
}

test "a ranking begins with the name, and its scores never rise" (points: List<(i16, i16)>) {
  outline = points.map(((x, y)) => Spot { x, y })
  ranked = ranking(outline)
  scores = ranked.map(animal => likeness(outline, animal))
  expect ranked[0] == name(outline) and scores == scores.sorted().reversed()
}

test "a tie goes to the first animal, in the name and in the ranking alike" {
  expect Animal.all.all(animal => difference([], animal) == difference([], :rabbit))
  expect name([]) == :rabbit and ranking([]) == Animal.all
}
