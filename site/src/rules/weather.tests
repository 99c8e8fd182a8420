// A block with a notch in its top. The notch is at index 4.
const block = [
  Vector(-100, 0),
  Vector(0, 0),
  Vector(100, 0),
  Vector(100, 100),
  Vector(0, 60),
  Vector(-100, 100),
]

fn everywhere(weather: Weather) -> Patch {
  Patch { weather, center: Vector {}, half: Vector(999, 999) }
}

test "a layer of tailwind pulls out the nose, and leaves the tail and the other heights alone" {
  layer = Patch { weather: :tailwind, center: Vector {}, half: Vector(999, 20) }
  expect layer.moves(block, 10.0).map(move => move.x) == [0.0, 3.25, 13.0, 0.0, 0.0, 0.0]
}

test "a headwind pulls out the tail" {
  moves = everywhere(:headwind).moves(block, 10.0)
  expect moves[0] == Vector(-10, 0) and moves[2] == Vector {}
}

test "an updraft lifts the top, and a downdraft lowers the belly" {
  (up, down) = (everywhere(:updraft).moves(block, 1.0), everywhere(:downdraft).moves(block, 1.0))
  expect up[3].y > 2.0 and up[0] == Vector {}
  expect down[0].y < -2.0 and down[3] == Vector {}
}

test "the sun melts a corner and never fills a notch, and mist does the opposite" {
  (sun, mist) = (everywhere(:sunbeam).moves(block, 1.0), everywhere(:mist).moves(block, 1.0))
  expect sun[3].x < 0.0 and sun[3].y < 0.0 and sun[4].y < 0.0
  expect mist[4].y > 0.0 and mist[3] == Vector {}
}

test "weather that's elsewhere moves nothing" {
  center = each(Vector(900, 50), Vector(0, 900))
  patch = Patch { weather: each(Weather.all), center, half: Vector(100, 100) }
  expect patch.moves(block, 5.0).all(move => move == Vector {})
}

test "the sun shrinks the cloud toward its middle, even along a straight edge" {
  expect everywhere(:sunbeam).moves(block, 1.0)[1].y > 0.0
}
