// The animal that the children imagine, drawn over the cloud in crayon.
import ../rules/animals { Animal }
import ../rules/silhouettes
import ../rules/vector { Vector }
import ./colors { ink }
import ./daylight { Color }
import ./pen { Pen }

// The marks are in the coordinates of the animal's bones.
data Doodle { color: Color, eye: Vector, lines: List<List<Vector>> = [], spots: List<Vector> = [] }

// `done` is how much of it has been drawn so far, from 0 to 1.
pub fn paint(pen: Pen, animal: Animal, done: F64) {
  (doodle, outline, source) =
    (doodle_of(animal), silhouettes.of(animal), silhouettes.source(animal))
  crayon = doodle.color.css()
  drawn = (done * 1.4 * F64(outline.size)).to_int_clamped(0, outline.size + 1)
  pen.line((outline + [outline[0]])[..drawn], 4.5, crayon)

  scale = silhouettes.side / source.side
  pen.faded(done * 3.0 - 2.0, () => {
    pen.shape(outline, doodle.color.toward(Color(0xffffff), 0.5).css(opacity: 0.28))
    pen.at(source.center * -scale, scale: scale, () => {
      for line in doodle.lines { pen.line(line, 3.2 / scale, crayon) }
      for spot in doodle.spots { pen.disc(spot, 2.8, doodle.color.css(opacity: 0.6)) }
      pen.disc(doodle.eye, 5.5 / scale, ink)
      pen.disc(doodle.eye + Vector(1.6, 1.8) / scale, 1.8 / scale, "white")
    })
  })
}

fn doodle_of(animal: Animal) -> Doodle {
  match animal {
    :rabbit => Doodle {
      color: Color(0xd9668a),
      eye: Vector(73, 59),
      lines: [
        path([56, 77, 47, 95]),
        path([72, 79, 75, 99]),
        arc(80, 51, 5, 200, 320),
        arc(34, 21, 15, -30, 150),
      ],
      spots: path([85.5, 53]),
    }
    :crocodile => Doodle {
      color: Color(0x2f8a46),
      eye: Vector(114.5, 31),
      lines: [
        path([110, 23, 116, 18, 122, 22, 128, 18, 134, 22, 140, 18, 146, 22, 152, 18, 159, 20]),
      ],
      spots: path([28, 20, 40, 22, 53, 26, 66, 27, 79, 27, 92, 27]),
    }
    :giraffe => Doodle {
      color: Color(0xc97c14),
      eye: Vector(69, 114),
      lines: [path([76, 107, 80, 105.5, 83, 106]), path([9, 50, 4, 43, 3, 33])],
      spots: path([19, 52, 28, 44, 35, 56, 44, 47, 51, 59, 54, 74, 57, 87, 61, 99]),
    }
    :swan => Doodle {
      color: Color(0xe06c2b),
      eye: Vector(78, 74),
      lines: [arc(44, 36, 24, 215, 330), arc(44, 40, 19, 230, 320), path([86, 74, 83, 64.5])],
    }
    :whale => Doodle {
      color: Color(0x2a55ad),
      eye: Vector(99, 28),
      lines: [
        arc(108, 38, 24, 235, 290), arc(72, 20, 9, 170, 340), arc(83, 54, 9, 0, 140),
        arc(101, 54, 9, 40, 180),
      ],
    }
    :snail => Doodle {
      color: Color(0xa05a2c),
      eye: Vector(95, 31),
      lines: [
        arc(44, 36, 29, 220, 360), arc(46, 36, 20, -120, 180), arc(39, 36, 13, 180, 360),
        arc(45, 36, 7, 0, 200),
      ],
    }
    :tortoise => Doodle {
      color: Color(0x66801f),
      eye: Vector(103, 33),
      lines: [path([15, 20, 48, 17, 80, 21]), arc(104, 29, 4, 220, 330), arc(48, 38, 9, 0, 360)],
      spots: path([26, 29, 33, 44, 48, 53, 63, 44, 70, 29, 38, 25, 58, 25]),
    }
    :elephant => Doodle {
      color: Color(0x6c5fa8),
      eye: Vector(89, 62),
      lines: [
        arc(73, 56, 14, 70, 300),
        path([87, 48, 90, 40, 96, 35]),
        path([4, 50, -1, 42, -2, 32]),
      ],
    }
    :camel => Doodle {
      color: Color(0xb06f2e),
      eye: Vector(95, 79),
      lines: [path([101, 73, 105, 71.5, 108, 72]), path([28, 59, 28, 44, 50, 44, 50, 59])],
      spots: path([30, 40, 39, 40, 48, 40]),
    }
    :dinosaur => Doodle {
      color: Color(0x12867e),
      eye: Vector(113, 87),
      lines: [arc(120, 85, 4.5, 220, 320)],
      spots: path([30, 28, 44, 35, 56, 42, 68, 38, 79, 44, 93, 51, 100, 65]),
    }
    :dove => Doodle {
      color: Color(0x7a58c4),
      eye: Vector(88, 34),
      lines: [
        path([39, 46, 52, 42]),
        path([37, 56, 50, 51]),
        path([35, 66, 46, 60]),
        path([12, 16, 30, 17]),
      ],
    }
    :cat => Doodle {
      color: Color(0xd8602a),
      eye: Vector(83, 53),
      lines: [
        arc(71, 52, 3, 10, 170),
        path([100, 49, 86, 45, 99, 40]),
        arc(77, 46, 4, 200, 340),
        path([30, 46, 31, 36]),
        path([40, 46, 41, 34]),
        path([50, 46, 51, 36]),
      ],
    }
  }
}

// Takes x and y by turns.
fn path(numbers: [F64]) -> List<Vector> {
  List.filled_by(numbers.size / 2, i => Vector(numbers[2 * i], numbers[2 * i + 1]))
}

// The angles are in degrees.
fn arc(x: F64, y: F64, radius: F64, from: F64, to: F64) -> List<Vector> {
  List.filled_by(21, i => {
    angle = (from + (to - from) * F64(i) / 20.0).to_radians()
    Vector(x, y) + Vector(angle.cos(), angle.sin()) * radius
  })
}
