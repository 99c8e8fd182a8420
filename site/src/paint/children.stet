// The children: two who chase the cloud, and those who wait at each picnic.
import ../rules/animals { Animal }
import ../rules/vector { Vector }
import ./bubbles
import ./colors { ink, paper }
import ./pen { Pen, scatter }

const skins = ["#f3c7a2", "#c98d5f", "#f8d8bd", "#8b5a3b", "#e2ab7e"]
const hairs = ["#3a2a25", "#b8562b", "#1f1a22", "#d9a441"]
const shirts = ["#f2b632", "#e2574c", "#3f7fd6", "#8d62c9", "#f08bb0", "#20a39e", "#f47f38"]

type Pose = running | standing | cheering

// These two have been with the cloud since dawn. The origin is on the meadow, right below it.
pub fn paint_chasers(pen: Pen, name: Animal, is_running: Bool, is_glad: Bool, seconds: F64) {
  pose: Pose = if is_running { :running } else if is_glad { :cheering } else { :standing }
  pen.at(Vector(-168, -72), () => paint_child(pen, 0, pose, seconds))
  pen.at(Vector(-222, -84), () => paint_child(pen, 1, pose, seconds))
  bubbles.say(pen, name, :chaser)
}

// `seen` is what the children here call the cloud, once it has come.
pub fn paint_picnic(pen: Pen, number: Int, wish: Animal?, seen: Animal?, seconds: F64) {
  // One child shouts at most, and never from the place of the chasers' bubble or the daydream.
  claim bubbles.say.calls.size <= 1
  claim before bubbles.say(_, _, speaker) {
    speaker == if seen == wish { :wisher } else { :friend }
  }

  claim before bubbles.paint_daydream(_, _) { seen != wish }

  is_granted = seen is not none and seen == wish
  pose: Pose = if is_granted { :cheering } else { :standing }
  paint_blanket(pen, shirts[number % shirts.size])
  pen.at(Vector(-40, -56), () => paint_child(pen, number * 2, pose, seconds))
  pen.at(Vector(150, -60), () => paint_child(pen, number * 2 + 1, pose, seconds))
  if is_granted {
    paint_confetti(pen, seconds)
  } else if wish is some(animal) {
    bubbles.paint_daydream(pen, animal)
  }

  if seen is some(name) {
    bubbles.say(pen, name, if is_granted { :wisher } else { :friend })
  }
}

fn paint_child(pen: Pen, who: Int, pose: Pose, seconds: F64) {
  beat = (seconds * 9.0 + F64(who) * 2.0).sin()
  (stride, hop) = match pose {
    :running => (15.0 * beat, 4.0 * beat.abs())
    :standing => (5.0, 0.0)
    :cheering => (8.0, 14.0 * max(beat, 0.0))
  }

  skin = skins[who % skins.size]
  back_hand = if pose == :cheering { Vector(-23, 68) } else { Vector(-15.0 - stride * 0.3, 30) }
  pen.oval(Vector(0, -1), Vector(19, 4), "rgb(20 60 40 / 0.2)")
  pen.at(Vector(0, hop), () => {
    pen.line([Vector(-stride, 2), Vector(0, 28), Vector(stride, 2)], 6.5, ink)
    pen.line([back_hand, Vector(-6, 46), Vector(6, 46), Vector(25, 68)], 5.5, skin)
    pen.box(Vector(0, 37), Vector(11, 15), 7.0, shirts[who % shirts.size])
    pen.at(Vector(0, 64), () => paint_head(pen, skin, hairs[who % hairs.size], who % 2 == 1))
  })
}

fn paint_head(pen: Pen, skin: Str, hair: Str, has_bun: Bool) {
  if has_bun { pen.disc(Vector(-15, 9), 7.0, hair) }
  pen.disc(Vector(-2.5, 2.5), 14.5, hair)
  pen.disc(Vector(1.5, -1), 12.0, skin)
  for x in [0.5, 8.0] { pen.disc(Vector(x, 2.5), 1.6, "#241c20") }
  pen.oval(Vector(5, -4.5), Vector(2.6, 2.2), "#9c3535")
}

fn paint_blanket(pen: Pen, color: Str) {
  (corner, across, back) = (Vector(-120, -88), Vector(38, 0), Vector(9, 12))
  pen.shape(tile(corner, across * 8.0, back * 4.0), paper)
  for square in 0..32 {
    (column, row) = (square % 8, square / 8)
    if (column + row) % 2 == 1 { continue }
    pen.shape(tile(corner + across * F64(column) + back * F64(row), across, back), color)
  }

  pen.at(Vector(52, -56), () => {
    pen.line([Vector(-15, 10), Vector(-10, 27), Vector(10, 27), Vector(15, 10)], 4.0, "#7d5127")
    pen.disc(Vector(-5, 14), 6.5, "#d9382f")
    pen.disc(Vector(6, 13), 6.0, "#9fca3c")
    pen.box(Vector {}, Vector(23, 13), 5.0, "#b9803e")
    pen.line([Vector(-23, 10), Vector(23, 10)], 5.0, "#94612d")
  })
}

fn tile(corner: Vector, across: Vector, back: Vector) -> List<Vector> {
  [corner, corner + across, corner + across + back, corner + back]
}

fn paint_confetti(pen: Pen, seconds: F64) {
  for i in 0..46 {
    age = (seconds * 0.45 + scatter(i, 9)).floor_mod(1.0)
    flung = Vector(620.0 * scatter(i, 10) - 310.0, 520.0 + 260.0 * scatter(i, 11) - 640.0 * age)
    twirl = Vector(4.5, 0.5 + 4.0 * (age * 14.0).sin().abs())
    pen.faded(min(age * 6.0, 4.0 - 4.0 * age), () => {
      pen.oval(Vector(52, -40) + flung * age, twirl, shirts[i % shirts.size])
    })
  }
}
