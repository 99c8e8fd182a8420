import ../errand { run_errand }
import ../pilots { drift_through, exact_pilot, fly_leg, idle_pilot }

fn pick_and_prepare(edit journey: Journey, animal: Animal) {
  journey.ask_for(animal)
  journey.prepare_pick(run_errand(journey.flight.departure(), animal))
  expect journey.next.pick is :ready(ready, _) and ready == animal
}

fn barred(journey: Journey) -> List<Animal> { Animal.all.filter(it => not journey.can_ask_for(it)) }

test "a day of picks has just those wishes, each for one leg, and none can be asked for twice" {
  set_time_limit(4m)
  var journey = Journey(1), wished: List<Animal> = [:crocodile]
  for animal in [Animal.giraffe, Animal.swan, Animal.whale, Animal.dove] {
    expect barred(journey) == Animal.all
    fly_leg(edit journey, exact_pilot)
    expect barred(journey) == wished
    pick_and_prepare(edit journey, animal)
    drift_through(edit journey, opening.plan())
    expect journey.leg.wish == animal and journey.next.pick == :unasked
    wished.push(animal)
  }

  fly_leg(edit journey, exact_pilot)
  expect barred(journey) == Animal.all
  expect journey.verdicts().map(it => (it.wish, it.star_count())) == wished.map(it => (it, 3))
}

test "the missed wish and the cloud's own name can't be asked for, and asking leaves the pick alone" {
  var journey = Journey(1)
  fly_leg(edit journey, idle_pilot)
  expect barred(journey) == [:rabbit, :crocodile]
  journey.ask_for(:swan)
  journey.ask_for(each(Animal.rabbit, Animal.crocodile))
  expect journey.unready_pick() == :swan
}

test "a pick isn't ready with another's weather, and the cloud stays until it's ready or dropped" {
  set_time_limit(120s)
  var journey = Journey(1)
  fly_leg(edit journey, exact_pilot)
  journey.prepare_surprise(opening.plan())
  before = copy journey
  pick_and_prepare(edit journey, :swan)
  journey.ask_for(:dove)
  journey.prepare_pick(run_errand(journey.flight.departure(), :swan))
  journey.drift_on()
  expect journey.next.pick == :asking(:dove) and journey.picnic() == 1
  journey.drop_pick()
  expect journey == before
}

test "a pick lasts through a second try, but needs new weather for the cloud that then arrives" {
  set_time_limit(120s)
  var journey = Journey(1)
  fly_leg(edit journey, idle_pilot)

  // The trial flight's cloud is called a tortoise on the way, which doesn't count.
  pick_and_prepare(edit journey, :tortoise)
  journey.retry()
  expect journey.next.pick == :asking(:tortoise) and journey.unready_pick() is none
  fly_leg(edit journey, exact_pilot)
  expect journey.next.pick == :asking(:tortoise) and journey.unready_pick() == :tortoise
}

test "a pick is dropped if the second try arrives as that animal" {
  var journey = Journey(1)
  fly_leg(edit journey, exact_pilot)
  journey.ask_for(:rabbit)
  journey.retry()
  expect journey.next.picked() == :rabbit
  fly_leg(edit journey, idle_pilot)
  expect journey.next.pick == :unasked
}

test "a refused pick leaves the surprise, and is forgotten by whatever the player does next" {
  var journey = Journey(1)
  fly_leg(edit journey, idle_pilot)
  journey.prepare_surprise(opening.plan())
  journey.ask_for(:camel)
  journey.refuse_pick()
  expect journey.next.pick == :refused(:camel) and journey.unready_pick() is none

  var asked = copy journey, retried = copy journey
  asked.ask_for(:camel)
  expect asked.unready_pick() == :camel
  retried.retry()
  expect retried.next == NextLeg {}
  journey.drift_on()
  expect journey.picnic() == 2 and journey.leg.plan == opening.plan()
  expect journey.next == NextLeg {}
}
