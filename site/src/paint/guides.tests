import ../rules/flight { Controls }
import ../rules/journey { Journey }
import ../rules/pilots { drift_to_surprise, exact_pilot, fly_leg }

test "a player who steers along the dots, and puffs up on the bars, grants every wish" {
  set_time_limit(4m)
  var journey = Journey(each(0..3))
  loop {
    dots = trail(journey.leg.plan)
    fly_leg(edit journey, now => {
      height = dots[now.flight.x / trail_step].y.round().to_int_clamped()
      Controls { ..exact_pilot(now), height }
    })

    expect journey.latest().name == journey.leg.wish
    if journey.is_over() { break }
    drift_to_surprise(edit journey)
  }
}
