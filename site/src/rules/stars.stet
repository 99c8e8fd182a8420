// The stars that a granted wish earns.
import json { Json }

// A likeness is close if it's no more than this many points below the trial flight's.
pub const close_margin = 10

// One for the wish, one for a close likeness, and one for flying alone.
pub const most_stars = 3

// The wish's own star goes without saying.
pub data Stars { is_close: Bool, is_alone: Bool }
pub Stars is Json

pub fn Stars.count(self) -> Int {
  claim 1 <= result <= most_stars

  1 + (if @is_close { 1 } else { 0 }) + (if @is_alone { 1 } else { 0 })
}
