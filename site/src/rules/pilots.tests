// Ways for a test of the rules to fly a journey.
import ./album { Album }
import ./course
import ./flight { Controls }
import ./journey { Journey }
import ./leg { Plan, pilot }
import ./planner { Planner }
import ./verdict { Verdict }

// It steers just as the trial flight did.
pub fn exact_pilot(journey: Journey) -> Controls { pilot(journey.leg.plan, journey.flight.x) }

// It's a sixth of a second late, and 10 too high.
pub fn late_pilot(journey: Journey) -> Controls {
  late = pilot(journey.leg.plan, journey.flight.x - 20)
  Controls { ..late, height: late.height + 10 }
}

pub fn idle_pilot(_journey: Journey) -> Controls { Controls {} }

pub fn fly_leg(edit journey: Journey, steer: fn(Journey) -> Controls, to: Int = course.length) {
  while journey.flight.x < to { journey.tick(steer(journey)) }
}

// Flies the leg as the trial flight did, but stays tight from `x` on.
pub fn give_up_at(edit journey: Journey, x: Int) -> Verdict {
  fly_leg(edit journey, exact_pilot, to: x)
  fly_leg(edit journey, now => Controls { ..exact_pilot(now), is_puffing: false })
  journey.verdict() else panic("it has arrived")
}

// Four drafts of six stretches, of 120 guesses.
const longest_search = 2880

pub fn run_planner(take planner: Planner) -> Plan {
  for _ in 0..longest_search {
    if planner.step() is some(plan) { return plan }
  }

  panic("the search for a surprise took more than four drafts")
}

// Tries to drift on, with this as the surprise's weather.
pub fn drift_through(edit journey: Journey, surprise: Plan) {
  journey.prepare_surprise(surprise)
  journey.drift_on()
}

pub fn drift_to_surprise(edit journey: Journey, album: Album = Album()) {
  plan = run_planner(Planner.after(journey, album))
  drift_through(edit journey, plan)
}

// Flies a day that has no picks and an empty album, as far as this picnic.
pub fn day_until(picnic: Int, seed: Int, steer: fn(Journey) -> Controls) -> Journey {
  var journey = Journey(seed)
  fly_leg(edit journey, steer)
  while journey.picnic() < picnic {
    drift_to_surprise(edit journey)
    fly_leg(edit journey, steer)
  }

  journey
}
