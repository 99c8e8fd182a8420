test "a ball is traced as a circle, counterclockwise from its front" {
  points = trace([ball(5, 5, 10)], 4)
  for i, expected in [Vector(15, 5), Vector(5, 15), Vector(-5, 5), Vector(5, -5)] {
    expect (points[i] - expected).length() < 0.5
  }
}

test "the outline goes around every bone" {
  points = trace([ball(0, 0, 10), limb(0, 0, 4, 0, 40, 4)], 200)
  expect points.any(point => point.y > 43.5) and points.any(point => point.y < -9.5)
}
