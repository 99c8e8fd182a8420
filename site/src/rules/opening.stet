// The first leg is laid out by hand, so that it can teach one kind of weather at a time.
import ./leg { Plan }
import ./sketch { Sketch }
import ./vector { Vector }

pub fn plan() -> Plan {
  ears = Sketch { weather: none, aim: Vector {}, breadth: 0.8, force: 1.0 }
  snout = Sketch { weather: :tailwind, aim: Vector(110, -10), breadth: 0.5, force: 1.0 }
  brow = Sketch { weather: :sunbeam, aim: Vector(60, 200), breadth: 1.0, force: 0.9 }
  tail = Sketch { weather: :headwind, aim: Vector(-85, -10), breadth: 0.2, force: 0.6 }
  nostrils = Sketch { weather: :tailwind, aim: Vector(150, 0), breadth: 0.2, force: 0.5 }
  foot = Sketch { weather: :downdraft, aim: Vector(70, -190), breadth: 0.0, force: 0.2 }
  [
    ears.stretch(0, 360),
    snout.stretch(1, 400),
    brow.stretch(2, 320),
    tail.stretch(3, 310),
    nostrils.stretch(4, 380),
    foot.stretch(5, 360),
  ]
}
