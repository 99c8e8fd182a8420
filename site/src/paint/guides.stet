// The marks that help a player to steer.
import ../rules/animals { Animal }
import ../rules/course
import ../rules/leg { Plan }
import ../rules/silhouettes
import ../rules/vector { Vector }
import ./colors { crayon }
import ./pen { Pen }

const bar_gold = "#ffd23f"
const bar_edge = "#9a6a12"
const trail_step = 20

pub fn paint_wish(pen: Pen, wish: Animal, is_granted: Bool) {
  outline = silhouettes.of(wish)
  pen.dashes(outline + [outline[0]], 3.0, if is_granted { "#1d7a45" } else { crayon }, [7.0, 9.0])
}

// Dots show the height that the trial flight steered for, and a gold bar where it was puffed up.
pub fn paint_trail(pen: Pen, plan: Plan) {
  pen.dashes(trail(plan), 4.5, "rgb(255 255 255 / 0.85)", [0.0, 18.0])
  for stretch in plan {
    move = stretch.move
    if move.puff_from >= move.puff_to { continue }
    bar = [move.puff_from, move.puff_to].map(x => Vector(F64(x), F64(move.height)))
    pen.line(bar, 9.0, bar_edge)
    pen.line(bar, 6.5, bar_gold)
  }
}

// The bead in the cloud's middle, which is what has to follow the trail.
pub fn paint_bead(pen: Pen, puffiness: F64) {
  pen.disc(Vector {}, 9.0 + 3.0 * puffiness, bar_edge)
  pen.disc(Vector {}, 6.5 + 3.0 * puffiness, if puffiness > 0.0 { bar_gold } else { "white" })
}

fn trail(plan: Plan) -> List<Vector> {
  var dots = List<Vector>(), height = F64(plan[0].move.height)
  for x in 0..course.length by trail_step {
    stretch = plan[course.stretch_at(x)]
    height += (F64(stretch.move.height) - height) * 0.4
    if stretch.feature is :hill(hill) { height = max(height, hill.height_at(F64(x)) + 12.0) }
    dots.push(Vector(F64(x), height))
  }

  dots
}
