const layer =
  Feature.patch(Patch { weather: :tailwind, center: Vector(400, 400), half: Vector(130, 30) })

const knoll = Hill { x: 400.0, top: 220.0 }

fn flown(feature: Feature, controls: Controls) -> Flight {
  var flight = Flight { cloud: Cloud.rabbit() }
  for _ in 0..400 { flight.advance([feature], controls) }
  flight
}

fn extent(flight: Flight, direction: Vector) -> F64 { cloud.extent(flight.cloud.puffs, direction) }

const rabbit = Flight { cloud: Cloud.rabbit() }

test "the cloud drifts on, climbs to the height that's asked, and puffs up" {
  var flight = rabbit
  for _ in 0..120 {
    flight.advance([], Controls { height: 480, is_puffing: true })
  }

  expect flight.x == 240 and flight.height.is_near(480.0, 0.1) and flight.puffiness == 1.0
  expect flight.cloud == rabbit.cloud
}

test "a puffy nose that's dipped in a fast wind becomes a snout, and a tight one hardly does" {
  before = extent(rabbit, Vector(1, 0))
  puffy = flown(layer, Controls { height: 370, is_puffing: true })
  expect extent(puffy, Vector(1, 0)) > before + 50.0 and puffy.cloud.ledger.billowed > 0
  expect before < extent(flown(layer, Controls { height: 370 }), Vector(1, 0)) < before + 10.0
}

test "a cloud that passes under a layer is untouched" {
  expect flown(layer, Controls { height: 210, is_puffing: true }).cloud == rabbit.cloud
}

test "brushing a hilltop costs the rabbit its ears, and flying over it costs nothing" {
  low = flown(:hill(knoll), Controls { height: 210 })
  expect extent(low, Vector(0, 1)) < extent(rabbit, Vector(0, 1)) - 50.0
  expect low.cloud.ledger.rained > 15
  expect flown(:hill(knoll), Controls { height: 400 }).cloud == rabbit.cloud
}

test "no puff ever sinks into a hill" (height: Height) {
  var flight = rabbit
  for _ in 0..400 {
    flight.advance([:hill(knoll)], Controls { height })
    expect flight.ring().all(puff => puff.y > knoll.height_at(puff.x) - 0.001)
  }
}
