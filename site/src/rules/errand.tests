import ./course
import ./flight { Controls }
import ./journey { Journey }
import ./naming
import ./pilots { day_until, exact_pilot, late_pilot }

// Each draft has six stretches, of 120 guesses.
const steps_a_draft = 720

pub fn run_errand(start: Flight, goal: Animal, seed: Int = 1) -> Plan {
  var errand = Errand(start, goal, random.new(seed))
  for _ in 0..8 * steps_a_draft {
    if errand.step(false) is some(:found(plan)) { return plan }
  }

  panic("the search took more than eight drafts")
}

// The cloud that sets out from this picnic, on a day with no picks.
fn cloud_at(picnic: Int, seed: Int, steer: fn(Journey) -> Controls) -> Flight {
  day_until(picnic, seed, steer).flight.departure()
}

fn expect_likeness(start: Flight, goal: Animal, seed: Int, least: Int) {
  leg = Leg(start, run_errand(start, goal, seed: seed))
  expect leg.wish == goal and naming.likeness(leg.trial.outline(), goal) >= least
}

test "there's weather that turns a crocodile into each of the animals" {
  set_time_limit(4m)
  crocodile = cloud_at(1, 1, exact_pilot)
  expect_likeness(crocodile, each(Animal.all), 1, 70)
}

test "a camel is found for an elephant that plain drafts would leave an elephant" {
  set_time_limit(4m)
  elephant = cloud_at(2, 28, late_pilot)
  expect naming.name(elephant.outline()) == :elephant
  expect_likeness(elephant, :camel, each(0..3), 65)
}

// Drafts that go by its puffs alone flatten this cloud to nothing, on the way to a crocodile.
test "a cloud that has tangled and run out of puffs can still become the hardest animals" {
  set_time_limit(4m)
  tangle = cloud_at(4, 182, _ => Controls { height: 500, is_puffing: true })
  expect tangle.cloud.puffs.size == 160
  expect_likeness(tangle, each(Animal.crocodile, Animal.dove, Animal.camel), 1, 55)
}

test "a search holds out for better than a rough likeness, until it's late" {
  set_time_limit(120s)
  rabbit = Journey(1).flight
  var errand = Errand(rabbit, :cat, random.new(1))
  while errand.best is none { expect errand.step(false) is none }
  some(:found(plan)) = errand.step(true) else panic("it should have ended")
  expect Leg(rabbit, plan).wish == :cat and merit_of(Leg(rabbit, plan)) < fair_likeness
}

test "a search gives up only once it's late, and has made four drafts" {
  set_time_limit(120s)
  (late_after, drafts) = each((0, 4), (5, 6))

  // No weather can reach a cloud that sets out from the end of the course.
  var errand = Errand(Flight { ..Journey(1).flight, x: course.length }, :swan, random.new(1))
  for step in 1..drafts * steps_a_draft {
    expect errand.step(step > late_after * steps_a_draft) is none
  }

  expect errand.step(true) is some(:given_up)
}
