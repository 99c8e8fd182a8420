fn outline_of(animal: Animal, scale: F64, place: Vector) -> List<Spot> {
  silhouettes.of(animal).map(point => Spot.near(point * scale + place))
}

test "each animal is known at any size, anywhere in the sky" {
  animal = each(Animal.all)
  outline = outline_of(animal, each(0.5, 3.0), each(Vector(0, 0), Vector(90_000, -700)))
  expect name(outline) == animal
  expect likeness(outline, animal) >= 99
}

// Such an edge can be cut into as many as six equal pieces, and still have whole numbers.
const cuttable = 60

fn dented(animal: Animal, dents: [(i8, i8)]) -> List<Spot> {
  var outline = outline_of(animal, 1.0, Vector {})
  for i, (across, up) in dents {
    edit spot = outline[i * 7 % outline.size]
    spot = Spot { x: spot.x + across, y: spot.y + up }
  }

  outline.map(spot => Spot { x: spot.x * cuttable, y: spot.y * cuttable })
}

// The very same outline, listed from another corner and with more spots along its edges.
fn relisted(outline: [Spot], first: Int, cuts: [u8]) -> List<Spot> {
  var spots = List<Spot>()
  for i in 0..outline.size {
    (from, to) = (outline[(first + i) % outline.size], outline[(first + i + 1) % outline.size])
    pieces = 1 + Int(cuts.get(i) else 0) % 6
    (across, up) = ((to.x - from.x) / pieces, (to.y - from.y) / pieces)
    for k in 0..pieces {
      spots.push(Spot { x: from.x + across * k, y: from.y + up * k })
    }
  }

  spots
}

test "only the outline is judged, wherever on it the puffs are" (
  animal: Animal,
  dents: List<(i8, i8)>,
  first: u8,
  cuts: List<u8>,
) {
  outline = dented(animal, dents)
  same = relisted(outline, first, cuts)
  expect name(same) == name(outline)
  for other in Animal.all { expect likeness(same, other) == likeness(outline, other) }
}

test "the tip of a wisp with no width scores the same, however it's listed" {
  outline = dented(:rabbit, [(-24, 30), (-64, 40)])
  animal = each(Animal.all)
  expect likeness(relisted(outline, 0, [2]), animal) == likeness(outline, animal)
}

test "an outline that passes its front twice scores the same, however it's listed" {
  var outline = dented(:swan, [(-4, 0)])
  outline[91] = outline[1]
  animal = each(Animal.all)
  expect likeness(relisted(outline, 2, []), animal) == likeness(outline, animal)
}

test "a long flat streak is a crocodile, and a tall one is a giraffe" {
  oval = List.filled_by(60, i => Vector((F64(i) * 0.1047).cos(), (F64(i) * 0.1047).sin()))
  expect name(oval.map(p => Spot.near(Vector(p.x * 300.0, p.y * 45.0)))) == :crocodile
  expect name(oval.map(p => Spot.near(Vector(p.x * 45.0, p.y * 300.0)))) == :giraffe

  stouter = oval.map(p => Spot.near(Vector(p.x * 60.0, p.y * 250.0)))
  expect ranking(stouter)[..2] == [:rabbit, :giraffe]
}

test "a gap is measured to the nearest point" {
  these = [Vector(0, 0), Vector(10, 0)].map(at => Stroke { at })
  others = [Vector(3, 4), Vector(10, 1), Vector(99, 99)].map(at => Stroke { at })
  expect mean_square_gap(these, others) == 13.0
}

test "an outline that's inside out differs, though it has the same points" {
  expect difference(silhouettes.of(:swan).reversed(), :swan) > 50_000
}

test "half of an animal differs from it, and so does the animal with a spike" {
  whole = silhouettes.of(:swan)
  expect difference(whole, :swan) == 0
  expect difference(whole[..48], :swan) > 10_000
  expect difference(whole + [Vector(0, 400)], :swan) > 10_000
}

test "even a speck or nothing at all gets a name" {
  outline: List<Spot> = each([], [Spot { x: 5, y: 5 }])
  expect likeness(outline, name(outline)) < 20
}

test "a ranking begins with the name, and its scores never rise" (points: List<(i16, i16)>) {
  outline = points.map(((x, y)) => Spot { x, y })
  ranked = ranking(outline)
  scores = ranked.map(animal => likeness(outline, animal))
  expect ranked[0] == name(outline) and scores == scores.sorted().reversed()
}

test "a tie goes to the first animal, in the name and in the ranking alike" {
  expect Animal.all.all(animal => difference([], animal) == difference([], :rabbit))
  expect name([]) == :rabbit and ranking([]) == Animal.all
}
