// Searches for weather that leads to the one animal that the player has asked for. Unlike the
// planner, it can't make do with another, so it may need more drafts.
import random { Rng }
import ./animals { Animal }
import ./draft { Draft, Measure }
import ./flight { Flight }
import ./leg { Leg, Plan }
import ./merit { fair_likeness, good_likeness, merit_of }

// The search lowers its sights after this many drafts, and again after twice as many. However slow
// the device is, it never gives up before it has made them.
const drafts_a_round = 4

pub type Errand {
  start: Flight,
  goal: Animal,
  rng: Rng,
  draft: Draft,
  drafted: Int = 0,
  measure: Measure = :by_puffs,  // For the next draft.
  best: Find? = none,
}
  claim if @best is some(best) { Leg(@start, best.plan).wish == @goal }

// Weather that leads to the goal.
data Find { plan: Plan, merit: Int }

pub type Outcome = found(Plan) | given_up

pub fn Errand.new(start: Flight, goal: Animal, take rng: Rng) -> Errand {
  Errand { start, goal, rng, draft: Draft(start, goal) }
}

// Does a little more of the search, and gives the outcome if that ends it. Once it's late, any
// likeness of the goal will do.
pub fn Errand.step(edit self, is_late: Bool) -> Outcome? {
  claim if result is some(:found(plan)) { Leg(old @start, plan).wish == old @goal }
  claim if result is some(:given_up) { is_late and @drafted >= 4 }
  claim identical(@start, old @start) and @goal == old @goal

  if @draft.step(edit @rng) is some(plan) {
    @consider(plan)
    @drafted += 1
    @draft = Draft(@start, @goal, measure: @measure)
    if is_late and @best is none and @drafted >= drafts_a_round { return :given_up }
  }

  best = try @best
  if is_late or will_do(best.merit, @drafted / drafts_a_round) { :found(best.plan) } else { none }
}

fn Errand.consider(edit self, plan: Plan) {
  leg = Leg(@start, plan)

  // After a miss, the drafts look more closely. Some clouds become an elephant nearly every time
  // that they aim straight at a camel.
  if leg.wish != @goal {
    @measure = :by_outline(leg.wish)
    return
  }

  merit = merit_of(leg)
  if @best is some(best) and best.merit >= merit { return }
  @best = Find { plan, merit }
}

fn will_do(merit: Int, rounds: Int) -> Bool {
  match rounds {
    0 => merit >= good_likeness
    1 => merit >= fair_likeness
    else => true
  }
}
