import ./naming { Spot }

fn stillness(cloud: Cloud) -> List<Vector> { List.filled(cloud.puffs.size, Vector {}) }

test "the cloud begins as a rabbit of 64 puffs, and still air leaves it so" {
  var cloud = Cloud.rabbit()
  for _ in 0..100 { cloud.push(stillness(cloud)) }
  expect cloud.puffs.size == 64 and cloud.ledger == Ledger {}
  expect naming.name(cloud.puffs.map(Spot.near)) == :rabbit
}

test "a puff that's pulled away gets a new neighbor on each side" {
  var cloud = Cloud.rabbit()
  var moves = stillness(cloud)
  moves[0] = Vector(30, 0)
  cloud.push(moves)
  expect cloud.puffs.size == 66 and cloud.ledger == Ledger { billowed: 2 }
}

test "two puffs that are pressed together become one" {
  var cloud = Cloud.rabbit()
  var moves = stillness(cloud)
  moves[40] = gap_after(cloud.puffs, 40) / 2.0
  moves[41] = gap_after(cloud.puffs, 40) / -2.0
  cloud.push(moves)
  expect cloud.puffs.size == 63 and cloud.ledger == Ledger { merged: 1 }
}

test "rain takes the ears first, and stops before the cloud is gone" {
  var cloud = Cloud.rabbit()
  expect cloud.puffs.any(puff => puff.y > 140.0)
  for _ in 0..20 { cloud.rain() }
  expect cloud.puffs.all(puff => puff.y < 90.0)
  for _ in 0..100 { cloud.rain() }
  expect cloud.puffs.size == 24 and cloud.ledger == Ledger { rained: 40 }
}

test "a stretched cloud keeps its area" {
  var cloud = Cloud.rabbit()
  cloud.push(cloud.puffs.map(puff => Vector(puff.x, 0)))
  expect polygon.bulk(cloud.puffs).side.is_near(150.0, 1.0)
}
