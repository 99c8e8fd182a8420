// A guess at one stretch of a leg, in terms of the part of the cloud that it's meant for.
import random { Rng }
import ./cloud { Cloud }
import ./course { Hill }
import ./flight { Height }
import ./leg { Move, Stretch }
import ./vector { Vector }
import ./weather { Patch, Weather }

pub data Sketch {
  weather: Weather?,  // It's none for a hill.
  aim: Vector,        // This is measured from the cloud's middle.
  breadth: F64,       // How much of the cloud it takes in, from 0 to 1.
  force: F64,         // How much it changes that part, from 0 to 1.
}

pub fn Sketch.random(edit rng: Rng, body: Cloud, choices: [Weather?]) -> Sketch {
  Sketch {
    weather: choices[rng.below(choices.size)],
    aim: body.puffs[rng.below(body.puffs.size)],
    breadth: rng.float(),
    force: rng.float(),
  }
}

pub fn Sketch.nudged(self, edit rng: Rng) -> Sketch {
  Sketch {
    weather: @weather,
    aim: @aim + Vector(jitter(edit rng), jitter(edit rng)) * 18.0,
    breadth: (@breadth + jitter(edit rng) * 0.2).clamp(0.0, 1.0),
    force: (@force + jitter(edit rng) * 0.2).clamp(0.0, 1.0),
  }
}

fn jitter(edit rng: Rng) -> F64 { rng.float() * 2.0 - 1.0 }

// Lays the sketch out as stretch number `index`. A patch is put where a cloud that flies at
// `height` will meet it, and the pilot puffs up while the part that's aimed at goes through.
pub fn Sketch.stretch(self, index: Int, height: Height) -> Stretch {
  middle = course.middle_of(index)
  weather = @weather else return @hill(middle)
  (half, half_puff) = if weather.is_column() {
    (Vector(between(20.0, 70.0, @breadth), 150), between(20.0, 110.0, @force))
  } else {
    (Vector(170, between(16.0, 60.0, @breadth)), between(30.0, 220.0, @force))
  }

  patch = Patch { weather, center: Vector(middle, F64(height) + @aim.y), half }
  meeting = middle - @aim.x
  Stretch {
    feature: :patch(patch),
    move: Move {
      height,
      puff_from: max(whole(meeting - half_puff), course.start_of(index)),
      puff_to: min(whole(meeting + half_puff), course.start_of(index + 1)),
    },
    spare: spare_layer(patch, height, if index % 2 == 0 { :tailwind } else { :headwind }),
  }
}

// A layer that's well above or below the pilot, if there's room for one beside the main patch.
fn spare_layer(main: Patch, height: Height, weather: Weather) -> Patch? {
  level = try [570.0, 170.0].first_where(it => {
    (it - F64(height)).abs() > 190.0 and (it - main.center.y).abs() > main.half.y + 100.0
  })

  Patch { weather, center: Vector(main.center.x, level), half: Vector(210, 24) }
}

fn Sketch.hill(self, middle: F64) -> Stretch {
  Stretch {
    feature: :hill(Hill { x: middle, top: between(190.0, 230.0, @breadth) }),
    move: Move { height: whole(between(330.0, F64(flight.lowest), @force)) },
  }
}

fn between(from: F64, to: F64, share: F64) -> F64 { from + (to - from) * share }

fn whole(number: F64) -> Int { number.round().to_int_clamped() }
