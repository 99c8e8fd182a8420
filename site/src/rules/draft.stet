// Drafts the weather for a leg, by guessing at stretches that bring the cloud closer to a goal.
import random { Rng }
import ./animals { Animal }
import ./course
import ./flight { Flight, Height }
import ./leg { Plan, Stretch }
import ./naming
import ./sketch { Sketch }
import ./weather { Weather }

// Each stretch is the best of some fresh guesses, which is then nudged about.
const fresh_guesses = 80
const nudges = 40

// A guess is flown this many ticks at a time.
const rough_ticks = 5

// Being like the goal counts this many times as much as being unlike its rival. With much less, the
// cloud ends up like neither.
const rival_discount = 4

// A leg uses each of these at most once, which keeps it varied. None is a hill.
const supply: List<Weather?> = [
  :tailwind, :tailwind, :headwind, :headwind, :updraft, :updraft, :downdraft, :downdraft, :sunbeam,
  :sunbeam, :mist, none,
]

// How a draft measures each guess against its goal.
pub type Measure =
  // This is quick, but a tangle's puffs can trace the goal while enclosing next to nothing.
  | by_puffs
  // This sees the cloud just as the children do, and also steers it away from a rival, which is an
  // animal that the goal is apt to be mistaken for.
  | by_outline(rival: Animal)

pub type Draft {
  goal: Animal,
  measure: Measure,
  flown: Flight,  // The cloud after the stretches that are settled.
  settled: List<Stretch> = [],
  unused: List<Weather?> = supply,
  height: Height = 360,
  guesses: Int = 0,
  best: Guess? = none,
}

data Guess { sketch: Sketch, difference: Int }

pub fn Draft.new(take start: Flight, goal: Animal, measure: Measure = :by_puffs) -> Draft {
  Draft { goal, measure, flown: start }
}

// Tries one guess, and gives the plan if that completes it.
pub fn Draft.step(edit self, edit rng: Rng) -> Plan? {
  sketch = match @best {
    some(best) if @guesses >= fresh_guesses => best.sketch.nudged(edit rng)
    else => Sketch.random(edit rng, @flown.cloud, @unused)
  }

  var winner = Guess { sketch, difference: @difference_after(sketch) }
  if @best is some(best) and best.difference <= winner.difference { winner = best }
  @best = winner
  @guesses += 1
  if @guesses == fresh_guesses + nudges { @settle(winner.sketch, edit rng) }
  if @settled.size == course.stretches { @settled } else { none }
}

fn Draft.difference_after(self, sketch: Sketch) -> Int {
  stretch = sketch.stretch(@settled.size, @height)
  var flown = copy @flown, end = course.start_of(@settled.size + 1)

  // A tight cloud hardly feels a patch, so only the part where it's puffy is worth flying.
  if stretch.feature is :patch(_) {
    flown.x = stretch.move.puff_from
    flown.height = F64(stretch.move.height)
    end = stretch.move.puff_to + rough_ticks * flight.drift
  }

  cross(edit flown, stretch, end, rough_ticks)
  @measure.difference(flown, @goal)
}

fn Measure.difference(self, flown: Flight, goal: Animal) -> Int {
  match self {
    :by_puffs => naming.difference(flown.cloud.puffs, goal)
    :by_outline(rival) => {
      shape = naming.shape_of(flown.outline())
      naming.difference(shape, goal) - naming.difference(shape, rival) / rival_discount
    }
  }
}

fn Draft.settle(edit self, sketch: Sketch, edit rng: Rng) {
  stretch = sketch.stretch(@settled.size, @height)
  cross(edit @flown, stretch, course.start_of(@settled.size + 1), 1)
  @settled.push(stretch)
  if @unused.find(sketch.weather) is some(used) { _ = @unused.remove(used) }
  @height = 290 + rng.below(130)
  @guesses = 0
  @best = none
}

fn cross(edit flown: Flight, stretch: Stretch, end: Int, ticks: Int) {
  while flown.x < end {
    flown.advance(stretch.features(), stretch.move.controls_at(flown.x), ticks: ticks)
  }
}
