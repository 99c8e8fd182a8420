// One leg of the journey: its weather, a trial flight through that, and the wish that came of it.
import ./animals { Animal }
import ./course { Feature }
import ./flight { Controls, Flight, Height }
import ./naming
import ./weather { Patch }

// What a pilot does in one stretch. It holds one height, and puffs up between two places.
pub data Move { height: Height, puff_from: Int = 0, puff_to: Int = 0 }

// A feature, and the way that the trial flight takes it. `spare` is a layer of wind that the trial
// flight has no use for, where a player can mend a mistake or try an idea of their own.
pub data Stretch { feature: Feature, move: Move, spare: Patch? = none }

pub fn Stretch.features(self) -> List<Feature> {
  claim identical(result.last(), some(@feature))
  claim if @spare is some(layer) {
    result.size == 2 and identical(result[0], Feature.patch(layer))
  } else {
    result.size == 1
  }

  if @spare is some(layer) { [:patch(layer), @feature] } else { [@feature] }
}

pub type Plan = List<Stretch> where it.size == course.stretches

pub type Leg {
  pub readonly start: Flight,
  pub readonly plan: Plan,
  pub readonly trial: Flight,
  pub readonly wish: Animal,
}
  // The wish is what the children call a cloud that has really flown this leg.
  claim identical(@trial, fly_trial(@start, @plan))
  claim @wish == naming.name(@trial.outline())

pub fn Leg.new(take start: Flight, take plan: Plan) -> Leg {
  claim identical(result.start, start) and identical(result.plan, plan)

  trial = fly_trial(start, plan)
  wish = naming.name(trial.outline())
  Leg { start, plan, trial, wish }
}

pub fn fly_trial(start: Flight, plan: Plan) -> Flight {
  claim result.x == start.x + course.length

  var trial = start
  for _ in 0..course.length / flight.drift { fly(edit trial, plan, pilot(plan, trial.x)) }
  trial
}

// One tick of a flight, whether it's the trial's or the player's.
pub fn fly(edit flown: Flight, plan: Plan, controls: Controls) {
  claim identical(flown, after_tick(old flown, plan, controls))
  claim flown.x == old flown.x + flight.drift

  flown.advance(plan.flat_map(Stretch.features), controls)
}

// What claims mean by a tick: a single one, through all of the plan's weather and no other. It's
// kept apart from `fly`, so that one slip can't change both.
pub fn after_tick(before: Flight, plan: Plan, controls: Controls) -> Flight {
  var flown = before
  flown.advance(plan.flat_map(Stretch.features), controls, ticks: 1)
  flown
}

// What the trial flight does with the controls at `x`.
pub fn pilot(plan: Plan, x: Int) -> Controls { plan[course.stretch_at(x)].move.controls_at(x) }

pub fn Move.controls_at(self, x: Int) -> Controls {
  Controls { height: @height, is_puffing: @puff_from <= x < @puff_to }
}
