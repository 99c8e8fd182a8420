import ./flipbook { Sighting }
import ./journey { Journey }
import ./pilots { give_up_at }
import ./silhouettes

pub fn march(day: Int) -> time.Date { time.Date.of(2027, 3, day) else panic("not a day in March") }

// Where to stop puffing up, on the first leg's trail, to arrive this much like a crocodile.
table last_puff(likeness: Int) -> Int {
  72   => 2280
  81   => 2516
  87   => 2588
  else => course.length
}

pub fn crocodile(likeness: Int, is_alone: Bool = false, day: Int = 1) -> Keepsake {
  var trip = Journey(1)
  if not is_alone { trip.see_trail() }
  verdict = give_up_at(edit trip, last_puff(likeness))
  cloud = Keepsake.of(verdict, march(day)) else panic("it missed the wish")
  expect cloud.likeness == likeness
  cloud
}

// A cloud that's the animal's own silhouette.
pub fn double_of(animal: Animal, stars: Stars, picnic: Int = 1, day: Int = 1) -> Keepsake {
  outline = silhouettes.of(animal).map(Spot.near)
  likeness = naming.likeness(outline, animal)
  Keepsake { animal, outline, likeness, stars, picnic, date: march(day) }
}

// What's saved for a cloud of any outline, under the children's name for it.
pub fn saved_text(outline: List<Spot>, stars: Stars) -> Text {
  animal = naming.name(outline)
  likeness = naming.likeness(outline, animal)
  json.encode(Saved { animal, outline, likeness, stars, picnic: 5, date: march(1) })
}

test "more stars is better, then a higher percentage, and a tie keeps the older cloud" {
  var album = Album()
  arrivals: List<(Keepsake, Gain?, Int, Int)> = [
    (crocodile(72), :first, 72, 1),
    (crocodile(81), :best, 81, 1),
    (crocodile(72, is_alone: true), :best, 72, 2),
    (crocodile(81), none, 72, 2),
    (crocodile(87), :best, 87, 2),
    (crocodile(87, day: 2), none, 87, 2),
  ]

  for (cloud, gain, likeness, count) in arrivals {
    expect album.gain_from(cloud) == gain
    album.offer(cloud)
    expect album.place(:crocodile)?.likeness == likeness
    expect album.animal_count() == 1 and album.star_count() == count
  }

  expect album.place(:crocodile)?.date == march(1)
}

test "a cloud that misses its wish makes no keepsake, however good a rabbit it is" {
  seen = Sighting(Journey(1).flight.outline(), 1, is_at_picnic: true)
  for wish in Animal.all {
    likeness = naming.likeness(seen.outline, wish)
    verdict = Verdict { wish, seen, likeness, trial_likeness: 80, has_seen_trail: false }
    expect (Keepsake.of(verdict, march(1)) is none) == (wish != :rabbit)
  }
}

test "the album counts each animal once, with the most stars that it was offered" (
  offers: List<(Animal, Stars)>,
) {
  var album = Album(), most = Map<Animal, Int>()
  for (animal, stars) in offers {
    album.offer(double_of(animal, stars))
    most[animal] = max(most.get(animal) else 0, stars.count())
  }

  expect album.animal_count() == most.size and album.star_count() == most.values().sum()
}

test "a saved cloud reads back, unless any part of it is damaged" {
  cloud = crocodile(72)
  text = cloud.encode()
  expect Keepsake.decode(text) == cloud

  first_spot = json.encode(cloud.outline[0])
  for (part, damage) in [
    (text, ""),
    (text, "null"),
    (`"crocodile"`, `"whale"`),
    (`"crocodile"`, `"unicorn"`),
    (`"likeness":72`, `"likeness":99`),
    (`"picnic":1`, `"picnic":0`),
    (`"picnic":1`, `"picnic":6`),
    (`"is_close":false,`, ""),
    ("2027-03-01", "2027-02-31"),
    (json.encode(cloud.outline), "[]"),
    (json.encode(cloud.outline), "[{List.filled(64, first_spot).join(",")}]"),
    (first_spot, `{"x":0,"y":0}`),
    (first_spot, `{"x":-9223372036854775808,"y":9007199254740991}`),
  ] {
    expect text.contains(part) and Keepsake.decode(text.replace(part, damage)) is none
  }
}

test "a saved cloud is left out just if it's a dot, however thin or small it is otherwise" (
  x: i16,
  y: i16,
  stars: Stars,
) {
  (across, up) = each((0, 0), (1, 0), (0, 1), (0, 61), (198, 0), (5, 5))
  spot = Spot { x: Int(x), y: Int(y) }
  outline = List.filled(23, spot) + [Spot { x: spot.x + across, y: spot.y + up }]
  kept = Keepsake.decode(saved_text(outline, stars))
  expect (kept is none) == (across == 0 and up == 0)
  if kept is some(cloud) { expect cloud.outline == outline and cloud.stars == stars }
}
