import ./cloud { Cloud }
import ./course { Hill }

fn over_hills(height: Height) -> Leg {
  plan = List.filled_by(course.stretches, i => {
    Stretch { feature: :hill(Hill { x: course.middle_of(i), top: 220.0 }), move: Move { height } }
  })

  Leg(Flight { cloud: Cloud.rabbit() }, plan)
}

test "a trial that clears every hill wishes for the rabbit that it still is" {
  leg = over_hills(450)
  expect leg.trial.x == course.length and leg.wish == :rabbit
}

test "a trial that brushes the same hills wishes for something with no ears" {
  expect over_hills(210).wish != :rabbit
}

test "a move puffs up from its first place until its second" {
  move = Move { height: 300, puff_from: 10, puff_to: 20 }
  expect [9, 10, 19, 20].map(x => move.controls_at(x).is_puffing) == [false, true, true, false]
}
