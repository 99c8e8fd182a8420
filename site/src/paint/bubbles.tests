// A bubble of no size would touch nothing.
test "a bubble holds a name of ordinary width at full size, over its own tail" {
  speaker = each(Speaker.all)
  width = F64(each(50..=160))
  bubble = bubble_for(speaker, width)
  expect bubble.half.x == width / 2.0 + 13.0
  expect (bubble.center.x - speaker.tip.x).abs() + 10.0 < bubble.half.x
}
