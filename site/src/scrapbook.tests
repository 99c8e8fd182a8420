import test_tabs { BrowserTab, css, open_tab, role, wait }
import ./playing {
  coast_to_picnic, empty_album, finish_day, make_crocodile, make_finer_crocodile, one_crocodile,
  read_album, set_off_on_phone, set_off_small,
}

with test_tabs

fn gain(tab: BrowserTab) -> List<Text> { tab.texts(css(".gain")) }

test "an empty album has twelve silhouettes, in a fixed order" {
  tab = open_tab("/")
  expect read_album(tab) == empty_album
  tab.click("Album")
  expect tab.count(css(".album .vacant .silhouette")) == 12
  expect tab.texts(css(".album b")).join(" ")
    == "rabbit crocodile giraffe swan whale snail tortoise elephant camel dinosaur dove cat"
}

test "a missed wish stays out of the album, and a granted one outlasts Try again and the day" {
  set_time_limit(6m)
  tab = set_off_small()
  tab.key_down("space")
  coast_to_picnic(tab)
  tab.key_up("space")
  expect tab.texts(css(".picnic h2")) == ["“A dinosaur!”"]
  expect tab.count(css(".star")) == 0 and gain(tab).is_empty()
  expect read_album(tab) == empty_album

  tab.click("Try again")
  make_crocodile(tab)
  expect gain(tab) == ["New in your album"]
  tab.click("Try again")
  coast_to_picnic(tab)
  expect gain(tab).is_empty()
  finish_day(tab)
  expect tab.is_visible("You earned 0 of 15 stars.")
  expect read_album(tab) == one_crocodile(72, 1)

  tab.click("Start a new day")
  tab.click("Let it go")
  expect read_album(tab) == one_crocodile(72, 1)
}

fn try_again(tab: BrowserTab, shows_trail: Bool) {
  if tab.attribute("Trail", "aria-pressed") != "{shows_trail}" { tab.click("Trail") }
  tab.click("Try again")
}

test "only a better crocodile replaces the album's, and the card says when it has" {
  set_time_limit(6m)
  tab = set_off_small()
  make_crocodile(tab)
  expect gain(tab) == ["New in your album"] and read_album(tab) == one_crocodile(72, 1)

  try_again(tab, true)
  make_finer_crocodile(tab, 81)
  expect gain(tab) == ["Your best crocodile yet"] and read_album(tab) == one_crocodile(81, 1)

  try_again(tab, false)
  make_crocodile(tab)
  expect gain(tab) == ["Your best crocodile yet"] and read_album(tab) == one_crocodile(72, 2)

  try_again(tab, true)
  make_finer_crocodile(tab, 81)
  expect gain(tab).is_empty() and read_album(tab) == one_crocodile(72, 2)

  try_again(tab, true)
  make_finer_crocodile(tab, 87)
  expect gain(tab) == ["Your best crocodile yet"] and read_album(tab) == one_crocodile(87, 2)

  // A hidden tab has no frames to paint, so a day passes at once.
  tab.hide()
  wait(24h)
  tab.show()
  try_again(tab, true)
  make_finer_crocodile(tab, 87)
  expect gain(tab).is_empty() and read_album(tab) == one_crocodile(87, 2)
}

test "opening the album stops the cloud, which is still paused however the album is closed" {
  set_time_limit(120s)
  tab = set_off_on_phone()
  wait(3s)
  tab.tap("Album")
  progress = tab.attribute(css(".route li:first-child .gauge span"), "style")
  tab.press("p")
  wait(3s)
  if each(true, false) { tab.tap("Close") } else { tab.press("escape") }
  wait(1s)
  expect not tab.is_visible(role(:dialog)) and tab.is_visible("Carry on")
  expect tab.attribute(css(".route li:first-child .gauge span"), "style") == progress
}
