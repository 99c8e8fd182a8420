import ./cloud { Cloud, expect_body, tangle }
import ./course { Hill }
import ./vector { Vector }
import ./weather { Weather }

fn over_hills(height: Height) -> Leg {
  plan = List.filled_by(course.stretches, i => {
    Stretch { feature: :hill(Hill { x: course.middle_of(i), top: 220.0 }), move: Move { height } }
  })

  Leg(Flight { cloud: Cloud.rabbit() }, plan)
}

test "a trial that clears every hill wishes for the rabbit that it still is" {
  leg = over_hills(450)
  expect leg.trial.x == course.length and leg.wish == :rabbit
}

test "a trial that brushes the same hills wishes for something with no ears" {
  expect over_hills(210).wish != :rabbit
}

test "a move puffs up from its first place until its second" {
  move = Move { height: 300, puff_from: 10, puff_to: 20 }
  expect [9, 10, 19, 20].map(x => move.controls_at(x).is_puffing) == [false, true, true, false]
}

fn patch(weather: Weather, x: F64, y: F64, half_width: F64, half_height: F64) -> Feature {
  :patch(Patch { weather, center: Vector(x, y), half: Vector(half_width, half_height) })
}

// This is the fifth leg of day 81, written out so that no change to the planner can alter it.
test "a tangle keeps its body over a hill where one raindrop would cancel its area" {
  features = [
    patch(:updraft, 520.0, 404.59069961396744, 70.0, 150.0),
    patch(:headwind, 1080.0, 570.0, 210.0, 24.0),
    patch(:mist, 1080.0, 326.0856723990462, 170.0, 60.0),
    patch(:tailwind, 1640.0, 570.0, 210.0, 24.0),
    patch(:tailwind, 1640.0, 380.6236792129577, 170.0, 27.981404602759696),
    patch(:updraft, 2200.0, 411.94604826970067, 52.93357775140939, 150.0),
    patch(:downdraft, 2760.0, 411.3169156776562, 70.0, 150.0),
    :hill(Hill { x: 3320.0, top: 196.21209193250976 }),
  ]

  var flown = Flight { cloud: tangle(), height: 210.00000000000009, puffiness: 1.0 }
  while flown.x < course.length {
    height = [500, 471, 413, 297, 355, 210, 210][flown.x / 560]
    flown.advance(features, Controls { height, is_puffing: true })
    expect_body(flown.cloud)
  }

  // Nor is it left with loops that cancel out, and so like no animal at all.
  expect naming.likeness(flown.outline(), naming.name(flown.outline())) >= 10
}
