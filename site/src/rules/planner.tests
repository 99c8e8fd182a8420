import ./album { Keepsake, double_of, march }
import ./cloud { Cloud }
import ./flight { Controls }
import ./naming
import ./pilots { drift_to_surprise, exact_pilot, fly_leg, late_pilot, run_planner }
import ./stars { Stars }

const rabbit = Flight { cloud: Cloud.rabbit() }

fn planned(stale: [Animal], seed: Int, album: Album = Album()) -> Leg {
  Leg(rabbit, run_planner(Planner(rabbit, stale, album, random.new(seed))))
}

test "there's weather that turns a rabbit into a crocodile, a swan or a dove" {
  goal = each(Animal.crocodile, Animal.swan, Animal.dove)
  expect planned(Animal.all.filter(animal => animal != goal), 1).wish == goal
}

test "the wish is a fresh animal, and the trial flight is a fair likeness of it" {
  leg = planned([:rabbit, :swan, :dove], each(0..4))
  expect leg.wish is not :rabbit | :swan | :dove
  expect naming.likeness(leg.trial.outline(), leg.wish) >= 70
}

test "a seed always gives the same weather, and another seed gives other weather" {
  expect planned([:rabbit], 7).plan == planned([:rabbit], 7).plan
  expect planned([:rabbit], 7).plan != planned([:rabbit], 8).plan
}

// Every animal has three stars, but for those that are lacking and those that have only one.
fn album_with(lacking: [Animal], rough: [Animal]) -> Album {
  var book = Album()
  for animal in Animal.all.filter(animal => not lacking.has(animal)) {
    is_fine = not rough.has(animal)
    book.offer(double_of(animal, Stars { is_close: is_fine, is_alone: is_fine }))
  }

  book
}

test "the wish is for an animal that the album lacks, and then for one with the fewest stars" {
  seed = each(0..3)
  expect planned([:rabbit], seed, album: album_with([:whale], [:swan])).wish == :whale
  expect planned([:rabbit], seed, album: album_with([], [:swan])).wish == :swan
}

test "an animal that has had its turn today isn't wished for, though the album lacks it" {
  book = album_with([:rabbit, :swan], [:dove])
  expect planned([:rabbit, :swan], each(0..3), album: book).wish == :dove
}

data Career { book: Album = Album(), wishes: Int = 0, granted: Int = 0 }

// Plays until the album is full, or for five days.
fn career(player: Int, steer: fn(Journey) -> Controls) -> Career {
  var so_far = Career {}
  for day in 1..=5 {
    var trip = Journey(player * 5 + day)
    loop {
      fly_leg(edit trip, steer)
      so_far.wishes += 1
      if Keepsake.of(trip.verdicts()[trip.picnic() - 1], march(day)) is some(cloud) {
        so_far.granted += 1
        so_far.book.offer(cloud)
      }

      if so_far.book.animal_count() == 12 { return so_far }
      if trip.is_over() { break }
      drift_to_surprise(edit trip, album: so_far.book)
    }

    expect Set.of(trip.verdicts().map(verdict => verdict.wish)).size == 5
  }

  so_far
}

test "steering as the trial flights do fills an album within five days, nine times in ten" {
  set_time_limit(6m)
  careers = List.filled_by(10, player => career(player, exact_pilot))
  expect careers.count(it => it.book.animal_count() == 12) >= 9
  expect careers.all(it => it.granted == it.wishes)
}

test "a pilot who's a sixth of a second late and 10 too high grants 85% of the wishes on the way" {
  set_time_limit(6m)
  careers = List.filled_by(10, player => career(player, late_pilot))
  expect 100 * careers.sum(it => it.granted) >= 85 * careers.sum(it => it.wishes)
}
