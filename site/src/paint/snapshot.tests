test "a crayon giraffe keeps its head, though the cloud has a shorter neck" {
  page = Sighting(silhouettes.of(:giraffe).map(at => Spot.near(Vector(at.x, at.y * 0.6))), 1)
  expect page.name == :giraffe
  top = Subject.of(page).view().y / 2.0
  for point in silhouettes.of(:giraffe) { expect point.y < top }
}
