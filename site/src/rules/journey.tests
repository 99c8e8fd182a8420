import random
import ./cloud { expect_body }
import ./pilots {
  day_until, drift_through, drift_to_surprise, exact_pilot, fly_leg, give_up_at, idle_pilot,
  late_pilot,
}
import ./polygon

test "a rabbit sets out toward someone who hopes for a crocodile" {
  journey = Journey(1)
  expect journey.latest().name == :rabbit and journey.leg.wish == :crocodile
  expect journey.verdicts().is_empty()
}

test "a cloud that's left alone arrives as a rabbit, and is looked at twice a second" {
  var journey = Journey(1)
  fly_leg(edit journey, idle_pilot)
  expect journey.verdicts().map(it => (it.seen.name, it.is_granted())) == [(:rabbit, false)]
  expect journey.pages.size == 1 + 2 * 32
}

test "a name may lag behind the cloud, but only until the next glance" {
  var journey = Journey(1)
  fly_leg(edit journey, exact_pilot, to: 2278)
  expect journey.latest().name == :tortoise and naming.name(journey.flight.outline()) == :crocodile
  fly_leg(edit journey, exact_pilot, to: 2280)
  expect journey.latest().name == :crocodile
}

test "looking up out of turn adds one page, however often it's asked for" {
  var journey = Journey(1)
  fly_leg(edit journey, exact_pilot, to: 2278)
  journey.look_up()
  journey.look_up()
  expect journey.latest().name == :crocodile and journey.pages.size == 1 + 37 + 1
}

test "flying as the trial flights did grants five different wishes" {
  set_time_limit(4m)
  var journey = Journey(each(0..6))
  loop {
    fly_leg(edit journey, exact_pilot)
    expect journey.flight == journey.leg.trial
    if journey.is_over() { break }
    drift_to_surprise(edit journey)
  }

  expect journey.verdicts().count(Verdict.is_granted) == 5
  expect Set.of(journey.verdicts().map(verdict => verdict.wish)).size == 5
}

test "a second try replaces the verdict, and the flipbook has both" {
  var journey = Journey(1)
  fly_leg(edit journey, idle_pilot)
  journey.retry()
  fly_leg(edit journey, exact_pilot)
  expect journey.verdicts().map(verdict => verdict.seen.name) == [:crocodile]
  expect journey.pages.size == 2 * 65
}

test "a wild pilot can't tear the cloud apart or lose it, and is still asked for fresh animals" {
  set_time_limit(4m)
  seed = each(0..12)
  var journey = Journey(seed), rng = random.new(seed), controls = Controls {}
  while not journey.is_over() {
    if rng.chance(0.02) {
      controls = Controls { height: 210 + rng.below(291), is_puffing: seed < 4 or rng.chance(0.6) }
    }

    journey.tick(controls)
    expect polygon.bulk(journey.flight.cloud.puffs).side.is_near(150.0, 15.0)
    expect journey.flight.ring().all(puff => 0.0 < puff.y < 700.0)
    if journey.has_arrived() and not journey.is_over() {
      drift_to_surprise(edit journey)
      expect journey.leg.wish != journey.latest().name
    }
  }
}

// Each leg has a row, and each height is held for 280 ticks.
const wrecking_heights = [
  [210, 471, 210, 384, 442, 471, 471],
  [210, 355, 500, 268, 442, 326, 442],
  [210, 239, 442, 210, 210, 384, 239],
  [471, 210, 210, 500, 239, 239, 210],
  [500, 471, 413, 297, 355, 210, 210],
]

test "a pilot who tries to wreck the cloud leaves it a body on every tick of the day" {
  set_time_limit(4m)
  var journey = Journey(81)
  while not journey.is_over() {
    if journey.has_arrived() { drift_to_surprise(edit journey) }
    height = wrecking_heights[journey.picnic() - 1][journey.flight.x / 560]
    journey.tick(Controls { height, is_puffing: true })
    expect_body(journey.flight.cloud)
  }

  expect naming.likeness(journey.latest().outline, journey.latest().name) > 0
}

// With no puff left to fill its gaps, most of this cloud's puffs are crowded along a few wisps.
test "a cloud that has run out of puffs is still named for its whole outline" {
  var journey = Journey(1)
  while not journey.is_over() {
    if journey.has_arrived() { drift_through(edit journey, opening.plan()) }
    journey.tick(Controls { height: 248, is_puffing: true })
  }

  expect journey.flight.cloud.puffs.size == 160
  expect journey.latest().name == :whale
}

test "a layer that the trial flight passed by still pulls a tail out of a cloud that visits it" {
  var journey = Journey(1)
  while journey.flight.x < course.start_of(2) {
    is_past_hill = journey.flight.x > course.start_of(1)
    journey.tick(Controls { height: if is_past_hill { 220 } else { 360 }, is_puffing: true })
  }

  expect journey.flight.cloud.puffs.any(puff => puff.x < -180.0)
}

test "a pilot who's late and a little off the trail grants most wishes, and an idle one none" {
  set_time_limit(4m)
  seed = each(0..3)
  expect day_until(5, seed, late_pilot).verdicts().count(Verdict.is_granted) >= 4
  expect day_until(5, seed, idle_pilot).verdicts().count(Verdict.is_granted) == 0
}

test "with the trail on, a crocodile that's 84% alike earns two stars, and one that's 83% earns one" {
  (x, likeness, count) = each((2552, 84, 2), (2540, 83, 1))
  var journey = Journey(1)
  journey.see_trail()
  verdict = give_up_at(edit journey, x)
  expect verdict.is_granted() and verdict.likeness == likeness and verdict.trial_likeness == 94
  expect verdict.star_count() == count
}

test "steering as the trial flight did earns three stars, if the trail isn't seen before arrival" {
  (x, count) = each((0, 2), (course.length - 2, 2), (course.length, 3))
  var journey = Journey(1)
  fly_leg(edit journey, exact_pilot, to: x)
  journey.see_trail()
  fly_leg(edit journey, exact_pilot)
  expect journey.verdicts().map(Verdict.star_count) == [count]
}

test "a missed wish earns no star, even if it was flown alone" {
  var journey = Journey(1)
  fly_leg(edit journey, idle_pilot)
  expect journey.verdicts().map(Verdict.star_count) == [0]
}

test "trying again and drifting on each begin a try that hasn't seen the trail" {
  var journey = Journey(1)
  journey.see_trail()
  journey.retry()
  expect not journey.has_seen_trail
  journey.see_trail()
  fly_leg(edit journey, exact_pilot)
  drift_to_surprise(edit journey)
  fly_leg(edit journey, exact_pilot)
  expect journey.verdicts().map(Verdict.star_count) == [2, 3]
}
