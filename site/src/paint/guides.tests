import ../rules/album { Album }
import ../rules/flight { Controls }
import ../rules/journey { Journey }
import ../rules/planner { Planner }

test "a player who steers along the dots, and puffs up on the bars, grants every wish" {
  set_time_limit(4m)
  var journey = Journey(each(0..3))
  loop {
    dots = trail(journey.leg.plan)
    while not journey.has_arrived() {
      x = journey.flight.x
      height = dots[x / trail_step].y.round().to_int_clamped()
      journey.tick(Controls { ..leg.pilot(journey.leg.plan, x), height })
    }

    expect journey.latest().name == journey.leg.wish
    if journey.is_over() { break }
    var search = Planner.after(journey, Album())
    while journey.has_arrived() { journey.drift_on(search.step() else continue) }
  }
}
