import ./silhouettes

fn pages_of(animals: [Animal]) -> List<Sighting> {
  animals.map(animal => Sighting(silhouettes.of(animal).map(Spot.near), 1))
}

test "a name that comes back begins a new chapter" {
  expect chapters(pages_of([:rabbit, :rabbit, :swan, :rabbit])) == [
    Chapter { first: 0, last: 1, name: :rabbit },
    Chapter { first: 2, last: 2, name: :swan },
    Chapter { first: 3, last: 3, name: :rabbit },
  ]
}

test "the chapters spell out every page, in order" (are_swans: List<Bool>) {
  names = are_swans.map(is_swan => if is_swan { Animal.swan } else { Animal.cat })
  spelled =
    chapters(pages_of(names)).flat_map(run => List.filled(run.last - run.first + 1, run.name))
  expect spelled == names
}

test "a chapter's cover is its best likeness" {
  swan = silhouettes.of(:swan).map(Spot.near)
  squashed = Sighting(swan.map(spot => Spot { ..spot, y: spot.y * 9 / 10 }), 1)
  pages = pages_of([:cat]) + [squashed, Sighting(swan, 1), squashed]
  expect chapters(pages).map(chapter => chapter.cover(pages)) == [0, 2]
  expect highlights(pages) == [pages[0], pages[2]]
}
