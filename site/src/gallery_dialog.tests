import test_tabs { css, open_tab, role, wait }
import ./playing { color_at, desktop, open_game, set_off, steer }

with test_tabs

test "the gallery has all twelve animals, from the closest to the furthest" {
  tab = open_tab("/")
  tab.click("Gallery")
  rows = tab.texts(css(".gallery li"))
  expect Set.of(rows).size == 12 and rows[0] == "rabbit 99%" and rows[11] == "crocodile 24%"

  hide = tab.color_at(css(".gallery li:last-child canvas"), 90.0, 72.0)
  expect hide.g > hide.r + 10
}

test "in mid-flight, the gallery ranks the cloud that the dashboard scores" {
  tab = set_off(desktop)
  steer(tab, 210.0)

  // The ears are raining off. The first time is that of a glance, and the second is between two.
  (time, rabbit, crocodile) = each((4500ms, 81, 29), (4750ms, 77, 30))
  wait(time)
  tab.click("Gallery")
  rows = tab.texts(css(".gallery li"))
  expect rows[0] == "rabbit {rabbit}%" and rows[11] == "crocodile {crocodile}%"
  expect tab.texts(css(".likeness")) == ["{crocodile}% alike", "{rabbit}% alike"]
}

test "a cloud that's paused between two glances is named for what it has become" {
  tab = set_off(desktop)
  tab.key_down("up")
  tab.key_down("space")
  wait(13750ms)
  expect tab.texts(css("#called b")) == ["a rabbit"]

  tab.click("Gallery")
  expect tab.texts(css("#called b")) == ["a dinosaur"]
  rows = tab.texts(css(".gallery li"))
  expect rows[0] == "dinosaur 66%" and rows.has("rabbit 56%")
}

test "opening the gallery pauses the flight, and closing it with Escape leaves it paused" {
  tab = set_off(desktop)
  tab.click("Gallery")
  expect tab.is_visible(role(:dialog))
  tab.press("escape")
  expect not tab.is_visible(role(:dialog)) and tab.is_visible("Carry on")
}

test "the children color in the rabbit, and the crayon is gone once it flies" {
  tab = open_game(desktop)
  wait(3s)
  fur = color_at(tab, 0.0, 360.0)
  expect fur.g < 235 and fur.r > fur.g + 10
  tab.click("Set off")
  wait(500ms)
  expect color_at(tab, -40.0, 360.0).g > 245
}
