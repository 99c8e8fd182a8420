// The children's speech bubbles and their daydream. The origin is on the meadow, below a cloud
// that has reached the picnic.
import ../rules/animals { Animal }
import ../rules/silhouettes
import ../rules/vector { Vector }
import ./colors { crayon, ink, paper }
import ./pen { Pen }

const type_size = 21.0
const padding = 13.0

// A chaser always shouts. At a picnic so does the wisher if the wish is granted, or else a friend.
// Each one's bubble points at `tip`, and has the sky from `left` to `right` to itself.
pub table Speaker | tip: Vector      | left: F64 | right: F64 {
  chaser          | Vector(-160, 26) | -264.0    | -76.0
  friend          | Vector(0, 36)    | -60.0     | 128.0
  wisher          | Vector(150, 36)  | 56.0      | 244.0
}

data Bubble { center: Vector, half: Vector }

const daydream = Bubble { center: Vector(215, 105), half: Vector(66, 50) }

// Fonts differ, so only the device knows how wide the words are.
fn bubble_for(speaker: Speaker, words_width: F64) -> Bubble {
  half = min(words_width / 2.0 + padding, (speaker.right - speaker.left) / 2.0)
  middle = min(max(speaker.tip.x, speaker.left + half), speaker.right - half)
  Bubble { center: Vector(middle, speaker.tip.y + 32.0), half: Vector(half, 20) }
}

spec fn has_sky_between(left: Bubble, right: Bubble) -> Bool {
  left.center.x + left.half.x + 12.0 <= right.center.x - right.half.x
}

// This is for any name in any font. A wisher who shouts has no daydream.
pub proof fn no_bubble_touches_another(words_width: F64) {
  require 0.0 <= words_width <= 1e6
  claim has_sky_between(bubble_for(:chaser, words_width), bubble_for(:friend, words_width))
  claim has_sky_between(bubble_for(:chaser, words_width), bubble_for(:wisher, words_width))
  claim has_sky_between(bubble_for(:chaser, words_width), daydream)
  claim has_sky_between(bubble_for(:friend, words_width), daydream)
}

pub fn say(pen: Pen, name: Animal, speaker: Speaker) {
  claim Pen.write.calls.size == 1
  claim before Pen.write(_, written, _, _, _) { written == name.shout() }
  claim before Pen.box(_, center, half, _, _) {
    last Pen.width_of returned width
      and identical(Bubble { center, half }, bubble_for(speaker, width))
  }

  (words, tip) = (name.shout(), speaker.tip)
  width = pen.width_of(words, type_size)
  bubble = bubble_for(speaker, width)
  pen.shape([tip, tip + Vector(-4, 14), tip + Vector(14, 14)], paper)
  pen.box(bubble.center, bubble.half, 16.0, paper)

  // In a very wide font, a long name is written smaller to fit.
  fit = min(2.0 * (bubble.half.x - padding) / width, 1.0)
  pen.write(words, bubble.center, type_size * fit, ink)
}

pub fn paint_daydream(pen: Pen, wish: Animal) {
  pen.at(daydream.center, () => {
    pen.disc(Vector(-50, -72), 4.0, paper)
    pen.disc(Vector(-38, -57), 7.0, paper)
    pen.oval(Vector {}, daydream.half, paper)
    pen.at(Vector {}, scale: 0.23, () => pen.shape(silhouettes.of(wish), crayon))
  })
}
