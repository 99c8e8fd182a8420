import ./cloud { Cloud }

const rabbit = Flight { cloud: Cloud.rabbit() }

fn planned(stale: [Animal], seed: Int) -> Leg {
  var planner = Planner(rabbit, stale, random.new(seed))
  loop {
    if planner.step() is some(plan) { return Leg(rabbit, plan) }
  }
}

test "there's weather that turns a rabbit into a crocodile, a swan or a dove" {
  goal = each(Animal.crocodile, Animal.swan, Animal.dove)
  expect planned(Animal.all.filter(animal => animal != goal), 1).wish == goal
}

test "the wish is a fresh animal, and the trial flight is a fair likeness of it" {
  leg = planned([:rabbit, :swan, :dove], each(0..4))
  expect leg.wish is not :rabbit | :swan | :dove
  expect naming.likeness(leg.trial.outline(), leg.wish) >= 70
}

test "a seed always gives the same weather, and another seed gives other weather" {
  expect planned([:rabbit], 7).plan == planned([:rabbit], 7).plan
  expect planned([:rabbit], 7).plan != planned([:rabbit], 8).plan
}
