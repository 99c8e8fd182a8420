// How a picnic went, and the stars that it earned.
import ./animals { Animal }
import ./flipbook { Sighting }
import ./naming { Percent }
import ./stars { Stars, close_margin }

// A cloud that's at least this much like an animal is plain to see.
const plain_likeness = 50

// Each likeness is to the wish.
pub data Verdict {
  wish: Animal,
  seen: Sighting,
  likeness: Percent,
  trial_likeness: Percent,
  has_seen_trail: Bool,
}

pub fn Verdict.is_granted(self) -> Bool { @seen.name == @wish }

// The least percentage that earns the star for a close likeness.
pub fn Verdict.close_likeness(self) -> Int { @trial_likeness - close_margin }

pub fn Verdict.stars(self) -> Stars? {
  claim (result is none) == (@seen.name != @wish)
  claim if result is some(earned) {
    earned.is_close == (@likeness + 10 >= @trial_likeness) and earned.is_alone != @has_seen_trail
  }

  if not @is_granted() { return none }
  Stars { is_close: @likeness >= @close_likeness(), is_alone: not @has_seen_trail }
}

pub fn Verdict.star_count(self) -> Int {
  claim if @seen.name != @wish { result == 0 }
  claim if @seen.name == @wish {
    result == 1 + [@likeness + 10 >= @trial_likeness, not @has_seen_trail].count(it => it)
  }

  if @stars() is some(earned) { earned.count() } else { 0 }
}

// Whether the cloud is only a little like the animal that it's called, whatever was wished for.
pub fn Verdict.takes_a_squint(self) -> Bool {
  naming.likeness(@seen.outline, @seen.name) < plain_likeness
}
