const brick = [Vector(10, 20), Vector(18, 20), Vector(18, 22), Vector(10, 22)]

test "a brick balances on its middle" {
  found = bulk(brick)
  expect (found.center - Vector(14, 21)).length() < 0.000001
  expect found.side == 4.0
}

test "resizing keeps the proportions" {
  expect (resized(brick, 8.0)[0] - Vector(-8, -2)).length() < 0.000001
}

test "a shape with no area is a speck" {
  expect bulk([]).side == 1.0
  expect bulk([Vector(3, 4), Vector(9, 4)]) == Bulk { center: Vector(3, 4), side: 1.0 }
}

test "points are spread evenly around a brick, from the top of its front" {
  expect spread(brick, 5)
    == [Vector(18, 22), Vector(14, 22), Vector(10, 22), Vector(12, 20), Vector(16, 20)]
  expect spread([], 5).is_empty() and spread([Vector(3, 4)], 5).is_empty()
}
