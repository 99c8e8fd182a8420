// A stretch is only painted while it's in view, so weather that strayed from it could pull unseen.
test "all of a stretch's weather lies within it" (seed: u32, height: Height) {
  var rng = random.new(seed)
  choices = Weather.all.map(weather => some(weather)) + [none]
  sketch = Sketch.random(edit rng, Cloud.rabbit(), choices)
  index = rng.below(course.stretches)
  for feature in sketch.nudged(edit rng).stretch(index, height).features() {
    (x, half_width) = match feature {
      :patch(patch) => (patch.center.x, patch.half.x)
      :hill(hill) => (hill.x, course.hill_radius)
    }

    expect F64(course.start_of(index)) < x - half_width
    expect x + half_width < F64(course.start_of(index + 1))
  }
}
