import test_tabs { BrowserTab, css, open_tab, role, wait }
import ./playing {
  coast_to_picnic, empty_album, finish_day, is_in_view, make_crocodile, make_finer_crocodile,
  one_crocodile, phone, progress, puff_to_picnic, read_album, set_off, small,
}
import ./rules/album { double_of }
import ./rules/stars { Stars }
import ./shelf { plant }

with test_tabs

fn gain(tab: BrowserTab) -> List<Text> { tab.texts(css(".gain")) }

test "an empty album has twelve silhouettes, in a fixed order" {
  set_time_limit(120s)
  tab = open_tab("/")
  expect read_album(tab) == empty_album
  tab.click("Album")
  expect tab.count(css(".album .vacant .silhouette")) == 12
  expect tab.texts(css(".album b")).join(" ")
    == "rabbit crocodile giraffe swan whale snail tortoise elephant camel dinosaur dove cat"
}

test "a missed wish stays out of the album, and a granted one outlasts Try again and the day" {
  set_time_limit(6m)
  tab = set_off(small)
  puff_to_picnic(tab)
  expect tab.texts(css(".picnic h2")) == ["“A dinosaur!”"]
  expect tab.count(css(".star")) == 0 and gain(tab).is_empty()
  expect read_album(tab) == empty_album

  tab.click("Try again")
  make_crocodile(tab)
  expect gain(tab) == ["New in your album"]
  tab.click("Try again")
  coast_to_picnic(tab)
  expect gain(tab).is_empty()
  finish_day(tab)
  expect tab.is_visible("You earned 0 of 15 stars.")
  expect read_album(tab) == one_crocodile(72, 1)

  tab.click("Start a new day")
  tab.click("Let it go")
  expect read_album(tab) == one_crocodile(72, 1)
}

fn try_again(tab: BrowserTab, shows_trail: Bool) {
  if tab.attribute("Trail", "aria-pressed") != "{shows_trail}" { tab.click("Trail") }
  tab.click("Try again")
}

test "only a better crocodile replaces the album's, and the card says when it has" {
  set_time_limit(6m)
  tab = set_off(small)
  make_crocodile(tab)
  expect gain(tab) == ["New in your album"] and read_album(tab) == one_crocodile(72, 1)

  try_again(tab, true)
  make_finer_crocodile(tab, 81)
  expect gain(tab) == ["Your best crocodile yet"] and read_album(tab) == one_crocodile(81, 1)

  try_again(tab, false)
  make_crocodile(tab)
  expect gain(tab) == ["Your best crocodile yet"] and read_album(tab) == one_crocodile(72, 2)

  try_again(tab, true)
  make_finer_crocodile(tab, 81)
  expect gain(tab).is_empty() and read_album(tab) == one_crocodile(72, 2)

  try_again(tab, true)
  make_finer_crocodile(tab, 87)
  expect gain(tab) == ["Your best crocodile yet"] and read_album(tab) == one_crocodile(87, 2)

  // A hidden tab has no frames to paint, so a day passes at once.
  tab.hide()
  wait(24h)
  tab.show()
  try_again(tab, true)
  make_finer_crocodile(tab, 87)
  expect gain(tab).is_empty() and read_album(tab) == one_crocodile(87, 2)
}

test "opening the album stops the cloud, which is still paused however the album is closed" {
  set_time_limit(120s)
  tab = set_off(phone)
  wait(3s)
  tab.tap("Album")
  paused_at = progress(tab)
  tab.press("p")
  wait(3s)
  if each(true, false) { tab.tap("Close") } else { tab.press("escape") }
  wait(1s)
  expect not tab.is_visible(role(:dialog)) and tab.is_visible("Carry on")
  expect progress(tab) == paused_at
}

// The stars go 3, 1, 2, and the wishers go round in their order.
fn fill_album(tab: BrowserTab) {
  for i, animal in Animal.all {
    stars = Stars { is_close: i % 3 != 1, is_alone: i % 3 == 0 }
    plant(tab, double_of(animal, stars, picnic: i % 5 + 1, day: 20 + i))
  }
}

test "a full album shows each cloud with its crayon, its stars, who wished and when" {
  set_time_limit(120s)
  tab = open_tab("/")
  fill_album(tab)
  lines = read_album(tab)
  expect lines.size == 13 and lines[0] == "12 of 12 animals, 24 of 36 stars"
  expect lines[5] == "whale 99% for Juniper, Mar 24, 2027, 1 star"
  expect lines[12] == "cat 99% for Otto, Mar 31, 2027, 2 stars"

  tab.click("Album")
  expect tab.count(css(".album .star.lit")) == 24
  picture = css(".album li:nth-child(2) canvas")
  box = tab.bounding_box(picture)
  hide = tab.color_at(picture, box.width * 0.5, box.height * 0.52)
  expect hide.g > hide.r + 10 and hide.g > hide.b
}

test "the top bar, a granted picnic's card and a full album all fit a phone, or a low window" {
  set_time_limit(120s)
  tab = set_off(phone)
  fill_album(tab)

  // The card is at its tallest when it has a warning too.
  tab.set_storage_full(true)
  make_finer_crocodile(tab, 87)
  for (width, height) in [(390, 800), (360, 640), (844, 390), (1280, 640)] {
    tab.resize(width, height)
    expect tab.is_visible("Your best crocodile yet") and tab.is_visible(css(".unsaved"))
    expect not tab.overflows_horizontally(css("html, .top-bar, .picnic"))
    expect is_in_view(tab, css(".top-bar button, .picnic button, .earnings li"), width, height)
    expect not tab.bounding_box(css(".gain")).overlaps(tab.bounding_box(css(".picnic h2")))
    button = tab.bounding_box("Drift on")
    expect button.y + button.height <= tab.bounding_box(css(".dashboard")).y
    expect not button.overlaps(tab.bounding_box(css(".unsaved")))

    tab.tap("Album")
    expect tab.count(css(".album .filled")) == 12
    expect not tab.overflows_horizontally(css(".album, .album li"))
    tab.scroll_by(css(".album"), 0.0, 3000.0)
    expect is_in_view(tab, css(".album, .album :is(header, footer) button"), width, height)
    tab.tap("Close")
  }
}
