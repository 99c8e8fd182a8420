import random
import ./body { within_reach }
import ./naming { Spot }
import ./polygon

fn stillness(cloud: Cloud) -> List<Vector> { List.filled(cloud.puffs.size, Vector {}) }

test "the cloud begins as a rabbit of 64 puffs, and still air leaves it so" {
  var cloud = Cloud.rabbit()
  for _ in 0..100 { cloud.push(stillness(cloud)) }
  expect cloud.puffs.size == 64 and cloud.ledger == Ledger {}
  expect naming.name(cloud.puffs.map(Spot.near)) == :rabbit
}

test "a puff that's pulled away gets a new neighbor on each side" {
  var cloud = Cloud.rabbit()
  var moves = stillness(cloud)
  moves[0] = Vector(30, 0)
  cloud.push(moves)
  expect cloud.puffs.size == 66 and cloud.ledger == Ledger { billowed: 2 }
}

test "two puffs that are pressed together become one" {
  var cloud = Cloud.rabbit()
  var moves = stillness(cloud)
  moves[40] = gap_after(cloud.puffs, 40) / 2.0
  moves[41] = gap_after(cloud.puffs, 40) / -2.0
  cloud.push(moves)
  expect cloud.puffs.size == 63 and cloud.ledger == Ledger { merged: 1 }
}

test "puffs that come and go in the same push are each counted" {
  var cloud = Cloud.rabbit()
  var moves = stillness(cloud)
  moves[0] = Vector(30, 0)
  moves[40] = gap_after(cloud.puffs, 40) / 2.0
  moves[41] = gap_after(cloud.puffs, 40) / -2.0
  cloud.push(moves)
  expect cloud.puffs.size == 65 and cloud.ledger == Ledger { billowed: 2, merged: 1 }
}

// This goes by the puffs themselves, and knows nothing of when one should come or go.
test "the ledger counts the very puffs that appear and vanish" (seed: u32, gusts: List<u8>) {
  var cloud = Cloud.rabbit(), rng = random.new(seed)
  for gust in gusts {
    moves = cloud.puffs.map(_ => Vector(rng.float(), rng.float()) * (F64(gust) / 8.0))
    moved = List.filled_by(moves.size, i => cloud.puffs[i] + moves[i])
    var vanished = polygon.resized(moved, silhouettes.side).map(within_reach), appeared = 0
    is_held = extent(vanished, Vector(1, 0)) < 21.0 or extent(vanished, Vector(0, 1)) < 25.0
    if is_held { vanished = copy cloud.puffs }
    before = cloud.ledger
    cloud.push(moves)
    for puff in cloud.puffs {
      if vanished.find(puff) is some(index) { _ = vanished.remove(index) } else { appeared += 1 }
    }

    expect cloud.ledger.billowed - before.billowed == appeared
    expect cloud.ledger.merged - before.merged == vanished.size
  }
}

test "rain takes the ears first, and stops before the cloud is gone" {
  var cloud = Cloud.rabbit()
  expect cloud.puffs.any(puff => puff.y > 140.0)
  for _ in 0..20 { cloud.rain() }
  expect cloud.puffs.all(puff => puff.y < 90.0)
  for _ in 0..100 { cloud.rain() }
  expect cloud.puffs.size == 24 and cloud.ledger == Ledger { rained: 40 }
}

test "a stretched cloud keeps its area" {
  var cloud = Cloud.rabbit()
  cloud.push(cloud.puffs.map(puff => Vector(puff.x, 0)))
  expect polygon.bulk(cloud.puffs).side.is_near(150.0, 1.0)
}

// The rabbit at dawn is about 199 wide and 233 high.
pub fn expect_body(cloud: Cloud) {
  expect extent(cloud.puffs, Vector(1, 0)) >= 19.9 and extent(cloud.puffs, Vector(0, 1)) >= 23.3
  expect cloud.puffs.size == 64 + cloud.ledger.billowed - cloud.ledger.merged - cloud.ledger.rained
}

pub fn extent(puffs: [Vector], direction: Vector) -> F64 {
  reaches = puffs.map(puff => puff.dot(direction))
  (reaches.max() else 0.0) - (reaches.min() else 0.0)
}

test "the rabbit at dawn is 199 wide and 233 high" {
  expect extent(Cloud.rabbit().puffs, Vector(1, 0)).round() == 199.0
  expect extent(Cloud.rabbit().puffs, Vector(0, 1)).round() == 233.0
}

const tangle_puffs: Str = embed "samples/tangle.txt"

// A cloud that has been through four legs with a pilot who tried to wreck it.
pub fn tangle() -> Cloud {
  puffs = tangle_puffs.lines().map(line => {
    [x, y] = line.words().list().filter_map(word => word.to_float()) else panic("not a puff")
    Vector(x, y)
  })

  Cloud { puffs, ledger: Ledger { billowed: 567, merged: 442, rained: 29 } }
}

test "a cloud holds its shape against a push that would squash it to a dot or a line" {
  kept = each(Vector(0, 0), Vector(1, 0), Vector(0, 1))
  var cloud = Cloud.rabbit()
  cloud.push(cloud.puffs.map(puff => Vector(puff.x * kept.x, puff.y * kept.y) - puff))
  expect cloud == Cloud.rabbit()
}

test "no run of gusts and rain takes a tangle's body" (seed: u32, gusts: List<u8>) {
  var cloud = tangle(), rng = random.new(seed)
  for gust in gusts {
    cloud.rain()
    expect_body(cloud)
    cloud.push(cloud.puffs.map(_ => Vector(rng.float(), rng.float()) * F64(gust)))
    expect_body(cloud)
  }
}
