// The album, which has a place for the best cloud that has granted each wish.
import json { Json }
import time
import ./animals { Animal }
import ./cloud { fewest_puffs, most_puffs }
import ./course { picnics }
import ./naming { Percent, Spot }
import ./stars { Stars }
import ./verdict { Verdict }

// No cloud is ever this far from the start of its leg. A damaged one may be, and far enough to
// overflow when it's measured.
const farthest = 1_000_000

type Outline = List<Spot> where fewest_puffs <= it.size <= most_puffs and it.all(is_in_reach)

fn is_in_reach(spot: Spot) -> Bool {
  -farthest <= spot.x <= farthest and -farthest <= spot.y <= farthest
}

type Picnic = Int where 1 <= it <= picnics

// A cloud that granted a wish.
pub type Keepsake {
  pub readonly animal: Animal,
  pub readonly outline: Outline,
  pub readonly likeness: Percent,
  pub readonly stars: Stars,
  pub readonly picnic: Picnic,  // This tells who wished.
  pub readonly date: time.Date,
}
  // The children call it that animal, at that percentage.
  claim @animal == naming.name(@outline) and @likeness == naming.likeness(@outline, @animal)
  claim not is_dot(@outline)

fn is_dot(outline: [Spot]) -> Bool { outline.all(spot => spot == outline[0]) }

// What the browser has for a keepsake, which the children haven't looked at yet.
data Saved {
  animal: Animal,
  outline: Outline,
  likeness: Percent,
  stars: Stars,
  picnic: Picnic,
  date: time.Date,
}

Saved is Json { is_saved = true }

pub fn Keepsake.encode(self) -> Text {
  Keepsake { animal, outline, likeness, stars, picnic, date } = self
  json.encode(Saved { animal, outline, likeness, stars, picnic, date })
}

// It's none if the text is damaged or has a dot, or if the children don't agree with it.
pub fn Keepsake.decode(text: Str) -> Keepsake? {
  Saved { animal, outline, likeness, stars, picnic, date } = try json.try_decode<Saved>(text)
  if animal != naming.name(outline) or likeness != naming.likeness(outline, animal) { return none }
  if is_dot(outline) { return none }
  Keepsake { animal, outline, likeness, stars, picnic, date }
}

pub proof fn a_saved_cloud_reads_back(cloud: Keepsake) {
  claim Keepsake.decode(cloud.encode()) == cloud
}

// A cloud that missed its wish makes none, whatever it's called.
pub fn Keepsake.of(verdict: Verdict, date: time.Date) -> Keepsake? {
  require not is_dot(verdict.seen.outline)  // A cloud that arrives has a body.
  claim (result is none) == (verdict.seen.name != verdict.wish)
  claim if result is some(made) {
    made.animal == verdict.wish
      and made.outline == verdict.seen.outline
      and made.stars == verdict.stars()
      and made.picnic == verdict.seen.picnic
      and made.date == date
  }

  Keepsake {
    animal: verdict.wish,
    outline: verdict.seen.outline,
    likeness: naming.likeness(verdict.seen.outline, verdict.wish),
    stars: try verdict.stars(),
    picnic: verdict.seen.picnic,
    date,
  }
}

fn Keepsake.rank(self) -> (Int, Int) { (@stars.count(), @likeness) }

// More stars is better, and then a higher percentage. It's kept apart from `rank`, so that one slip
// can't change both.
spec fn is_better(this: Keepsake, that: Keepsake) -> Bool {
  this.stars.count() > that.stars.count()
    or (this.stars.count() == that.stars.count() and this.likeness > that.likeness)
}

// What a cloud does for its place.
pub type Gain = first | best

pub type Album { places: Map<Animal, Keepsake> = Map() }
  claim every animal, kept in @places { kept.animal == animal }
  claim every method { is_no_worse(self, old self) }

// Each place that was filled has that very cloud, or a better one.
pub spec fn is_no_worse(now: Album, before: Album) -> Bool {
  every animal: Animal {
    if before.place(animal) is some(was) {
      now.place(animal) is some(kept) and (kept == was or is_better(kept, was))
    }
  }
}

pub fn Album.new() -> Album {
  claim every animal: Animal { result.place(animal) is none }

  Album {}
}

pub fn Album.place(self, animal: Animal) -> read Keepsake? { @places.get(animal) }

pub fn Album.clouds(self) -> List<Keepsake> { @places.values() }

// An empty place has none.
pub fn Album.stars_for(self, animal: Animal) -> Int {
  if @place(animal) is some(kept) { kept.stars.count() } else { 0 }
}

pub fn Album.animal_count(self) -> Int { Animal.all.count(animal => @place(animal) is not none) }

pub fn Album.star_count(self) -> Int { Animal.all.sum(animal => @stars_for(animal)) }

// It's none if the cloud's place has one that's as good.
pub fn Album.gain_from(self, cloud: Keepsake) -> Gain? {
  claim (result == :first) == (@place(cloud.animal) is none)
  claim (result == :best) == (@place(cloud.animal) is some(kept) and is_better(cloud, kept))

  kept = @place(cloud.animal) else return :first
  if cloud.rank() > kept.rank() { :best } else { none }
}

pub fn Album.offer(edit self, cloud: Keepsake) {
  claim if old @gain_from(cloud) is none {
    identical(self, old self)
  } else {
    @place(cloud.animal) == cloud
  }

  claim every other: Animal {
    other == cloud.animal or @place(other) == (old self).place(other)
  }

  if @gain_from(cloud) is not none { @places[cloud.animal] = cloud }
}

// Each place has the better of the two albums' clouds, and this one's in a tie.
pub fn Album.joined(self, other: Album) -> Album {
  claim is_no_worse(result, self)
  claim every animal: Animal {
    if other.place(animal) is some(cloud) { result.gain_from(cloud) is none }
  }

  var both = self
  for at, animal in Animal.all {
    invariant every done in Animal.all[..at] {
      if other.place(done) is some(cloud) { both.gain_from(cloud) is none }
    }

    if other.place(animal) is some(cloud) { both.offer(cloud) }
  }

  both
}
