test "every silhouette is centered, and has the same area" {
  found = polygon.bulk(of(each(Animal.all)))
  expect found.center.length() < 0.001
  expect found.side.is_near(150.0, 0.001)
}

test "no silhouette has a gap in its outline" {
  points = of(each(Animal.all))
  for i, point in points {
    expect (points[(i + 1) % points.size] - point).length() < 18.0
  }
}
