// The country between one picnic and the next. It's a row of stretches, each with one thing in it.
import ./weather { Patch }

// A day has this many courses, with a picnic at the end of each.
pub const picnics = 5

pub const stretches = 6
pub const stretch_length = 560
pub const lead_in = 240
pub const run_out = 240
pub const length = lead_in + stretches * stretch_length + run_out

pub const hill_radius = 250.0

// `top` is measured from the meadow, as every height is.
pub data Hill { x: F64, top: F64 }

pub type Feature = patch(Patch) | hill(Hill)

pub fn Hill.height_at(self, x: F64) -> F64 {
  offset = min((x - @x).abs() / hill_radius, 1.0)
  @top * (1.0 - offset * offset) * (1.0 - offset * offset)
}

pub fn start_of(stretch: Int) -> Int { lead_in + stretch * stretch_length }

pub fn middle_of(stretch: Int) -> F64 { F64(start_of(stretch) + stretch_length / 2) }

// The lead-in counts as part of the first stretch, and the run-out as part of the last.
pub fn stretch_at(x: Int) -> Int { ((x - lead_in) / stretch_length).clamp(0, stretches - 1) }
