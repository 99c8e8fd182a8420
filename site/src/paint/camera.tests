// The claim that all weather in view is painted takes the camera's word for what's in view.
test "a thing is in view for as long as any of it is on the canvas" {
  // This shows from 320 behind the cloud to 680 ahead of it.
  view = Camera(Vector(2000, 1580))
  expect view.shows(-419.0, 200.0) and view.shows(779.0, 200.0)
  expect not view.shows(-421.0, 200.0) and not view.shows(781.0, 200.0)
}
