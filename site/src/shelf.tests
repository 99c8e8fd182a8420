import json
import test_tabs { BrowserTab, css, in_row, wait }
import ./playing {
  coast_to_picnic, desktop, drift_on, empty_album, make_crocodile, one_crocodile, open_game,
  puff_to_picnic, read_album, set_off, small, steer,
}
import ./rules/album { crocodile, double_of, saved_text }
import ./rules/journey { Journey }
import ./rules/naming { Spot }
import ./rules/stars { Stars }

with test_tabs

const one_star = Stars { is_close: false, is_alone: false }

const warning = "Your album couldn't be saved. What's new in it lasts until you leave this page."

// Saves a cloud as another tab would.
pub fn plant(tab: BrowserTab, cloud: Keepsake, name: Str = "planted", is_heard: Bool = true) {
  tab.store(:local, "album/{cloud.animal.name}/{name}", cloud.encode(), is_heard: is_heard)
}

// A row of pixels across the middle of the crocodile's picture.
fn picture(tab: BrowserTab) -> List<Int> {
  tab.click("Album")
  row = List.filled_by(26, i => tab.color_at(css(".album canvas"), 5.0 * F64(i), 45.0).r)
  tab.click("Close")
  row
}

test "a cloud is still there after a reload at once, though the day is lost" {
  set_time_limit(120s)
  tab = set_off(small)
  make_crocodile(tab)
  expect tab.is_visible("New in your album") and not tab.is_visible(warning)
  before = picture(tab)
  tab.reload()
  expect tab.browser_messages() == ["Leave site?"] and tab.is_visible("Set off")
  expect read_album(tab) == one_crocodile(72, 1)
  expect picture(tab) == before and before.any(red => red > 200) and before.any(red => red < 150)
}

test "a cloud's date is the player's own" {
  set_time_limit(120s)
  tab = open_game(small, before_load: blank => blank.set_time_zone("Pacific/Honolulu"))
  tab.click("Set off")
  make_crocodile(tab)
  expect read_album(tab)[1] == "crocodile 72% for Mina, Feb 28, 2027, 1 star"
}

test "two tabs share the album, which a worse cloud leaves alone, and emptying empties for both" {
  set_time_limit(6m)
  second = open_game(small)
  second.click("Album")
  first = set_off(small, shows_trail: false)
  make_crocodile(first)
  expect second.texts(css(".album hgroup p")) == ["1 of 12 animals, 2 of 36 stars"]

  second.click("Close")
  second.click("Set off")
  make_crocodile(second)
  expect second.is_visible(css(".granted .comparison")) and second.count(css(".gain")) == 0
  expect read_album(first) == one_crocodile(72, 2) and read_album(second) == one_crocodile(72, 2)

  // Emptying it leaves both days alone.
  days = [first, second].map(tab => tab.texts(css(".route, .picnic, .dashboard")))
  empty_it(first)
  wait(5s)
  expect read_album(first) == empty_album and read_album(second) == empty_album
  expect [first, second].map(tab => tab.texts(css(".route, .picnic, .dashboard"))) == days

  // Only a later arrival fills it again.
  drift_on(first)
  first.close()
  second.click("Try again")
  expect read_album(second) == empty_album
  second.click("Carry on")
  make_crocodile(second)
  expect second.is_visible("New in your album") and read_album(second) == one_crocodile(72, 1)
}

test "a tab that never heard of a better cloud doesn't overwrite it" {
  set_time_limit(120s)
  tab = set_off(small)
  plant(tab, crocodile(81), is_heard: false)
  make_crocodile(tab)
  expect tab.count(css(".gain")) == 0 and read_album(tab) == one_crocodile(81, 1)
}

test "if two tabs save at the same moment, the better cloud shows, and a still better one tidies up" {
  set_time_limit(120s)
  (better, worse) = each(("a", "b"), ("b", "a"))
  tab = open_game(small)
  plant(tab, crocodile(81), name: better)
  plant(tab, crocodile(72), name: worse)
  expect read_album(tab) == one_crocodile(81, 1)

  tab.click("Trail")
  tab.click("Set off")
  make_crocodile(tab)
  expect tab.is_visible("Your best crocodile yet") and read_album(tab) == one_crocodile(72, 2)
  expect tab.stored_keys(:local).size == 1
}

test "with the storage full, play goes on, and the card and the album say that it wasn't saved" {
  set_time_limit(120s)
  tab = set_off(small)
  tab.set_storage_full(true)
  make_crocodile(tab)
  expect tab.texts(css(".picnic .unsaved")) == [warning] and tab.is_visible("New in your album")
  drift_on(tab)
  expect read_album(tab) == one_crocodile(72, 1)
  tab.click("Album")
  expect tab.texts(css(".album .unsaved")) == [warning]
  tab.reload()
  expect read_album(tab) == empty_album
}

test "a cloud that can't be saved leaves the saved one alone, and is saved once there's room" {
  set_time_limit(4m)
  tab = set_off(small, shows_trail: false)
  plant(tab, crocodile(81))
  tab.set_storage_full(true)
  make_crocodile(tab)
  plant(tab, double_of(:swan, one_star))
  expect read_album(tab)[..2] == ["2 of 12 animals, 3 of 36 stars", one_crocodile(72, 2)[1]]
  expect tab.stored(:local, "album/crocodile/planted") == crocodile(81).encode()

  tab.set_storage_full(false)
  tab.click("Try again")
  make_crocodile(tab)
  expect not tab.is_visible(warning)
  tab.reload()
  expect read_album(tab)[1] == one_crocodile(72, 2)[1]
}

test "a damaged swan and a rabbit in the whale's place leave just the crocodile" {
  set_time_limit(120s)
  (swan, whale) = (double_of(:swan, one_star).encode(), double_of(:whale, one_star))
  dawn = json.encode(Journey(1).flight.outline())
  impostor = each(
    whale.encode().replace(json.encode(whale.outline), dawn),
    double_of(:rabbit, one_star).encode(),
  )

  tab = open_game(desktop, before_load: blank => {
    plant(blank, crocodile(72))
    plant(blank, whale)
    blank.store(:local, "album/swan/planted", swan)
  })

  expect read_album(tab)[0] == "3 of 12 animals, 3 of 36 stars"

  tab.store(:local, "album/swan/planted", swan[..200])
  tab.store(:local, "album/whale/planted", impostor)
  tab.reload()
  expect read_album(tab) == one_crocodile(72, 1)
}

test "a saved dot leaves its place empty, for a later rabbit with fewer stars to take" {
  set_time_limit(4m)
  three_stars = Stars { is_close: true, is_alone: true }
  dot = saved_text(List.filled(24, Spot { x: 3840, y: 210 }), three_stars)
  expect dot.contains(`"rabbit"`) and dot.contains(`"likeness":0`)
  tab = open_game(small, before_load: blank => {
    plant(blank, crocodile(72))
    blank.store(:local, "album/rabbit/dot", dot)
  })

  expect read_album(tab) == one_crocodile(72, 1)

  // The cloud has to stop being a rabbit before one can be asked for.
  tab.click("Set off")
  puff_to_picnic(tab)
  tab.click("Album")
  expect tab.texts(css(".vacant:first-child > :is(p, small)")) == ["rabbit", "not yet"]
  tab.click(in_row("rabbit", "Ask for this next"))
  drift_on(tab)
  steer(tab, 380.0)
  tab.key_down("space")
  coast_to_picnic(tab)
  expect tab.is_visible("New in your album")
  tab.key_up("space")
  album = read_album(tab)
  expect album[0] == "2 of 12 animals, 2 of 36 stars" and album[1].starts_with("rabbit")
  tab.reload()
  expect read_album(tab) == album
}

fn empty_it(tab: BrowserTab) {
  tab.click("Album")
  tab.click("Empty the album")
  tab.click("Empty it")
  tab.click("Close")
}

test "emptying asks first, and a no changes nothing, not even a pause" {
  set_time_limit(120s)
  tab = set_off(small)
  plant(tab, crocodile(72))
  tab.click("Album")
  tab.click("Empty the album")
  if each(true, false) { tab.click("Keep it") } else { tab.press("escape") }
  tab.click("Close")
  expect tab.is_visible("Carry on") and read_album(tab) == one_crocodile(72, 1)
}

test "emptying takes the clouds that couldn't be saved, in whichever tab it's done" {
  set_time_limit(120s)
  other = open_game(small)
  tab = set_off(small)
  plant(tab, double_of(:swan, one_star))
  tab.set_storage_full(true)
  make_crocodile(tab)
  expect read_album(tab)[0] == "2 of 12 animals, 2 of 36 stars"

  empty_it(each(tab, other))
  expect read_album(tab) == empty_album and not tab.is_visible(warning)
  expect tab.stored_keys(:local).is_empty()
}

test "damage to a saved place leaves the clouds that couldn't be saved" {
  set_time_limit(120s)
  tab = set_off(small)
  plant(tab, double_of(:swan, one_star))
  tab.set_storage_full(true)
  make_crocodile(tab)
  tab.store(:local, "album/swan/planted", `{"animal":"swan","outline":[{"x":1e999}`)
  expect read_album(tab) == one_crocodile(72, 1)
}

test "the next wish is for the animal that the album lacks, and stays whatever happens to the album" {
  set_time_limit(120s)
  lacking = each(Animal.camel, Animal.cat)
  tab = set_off(small)
  for animal in Animal.all {
    if animal != lacking { plant(tab, double_of(animal, one_star)) }
  }

  make_crocodile(tab)
  drift_on(tab)
  expect tab.texts(css("#wish b")) == [lacking.phrase()]

  plant(tab, double_of(lacking, one_star))
  empty_it(tab)
  tab.click("Try again")
  expect tab.texts(css("#wish b")) == [lacking.phrase()]
}

test "a cloud that another tab never saw isn't saved after that tab has emptied the album" {
  set_time_limit(4m)
  other = open_game(small)
  tab = set_off(small, shows_trail: false)
  tab.set_storage_full(true)
  make_crocodile(tab)
  tab.set_storage_full(false)
  empty_it(other)
  other.close()
  expect read_album(tab) == empty_album

  tab.click("Trail")
  tab.click("Try again")
  make_crocodile(tab)
  expect tab.is_visible("New in your album") and read_album(tab) == one_crocodile(72, 1)
}

test "no damage to a saved cloud's numbers stops the page from opening" {
  set_time_limit(120s)
  cloud = double_of(:swan, one_star)
  spot = json.encode(cloud.outline[0])
  tab = open_game(desktop, before_load: blank => {
    plant(blank, crocodile(72))
    for x in ["-9223372036854775808", "9007199254740991", "1e999", "0.5", "1000000", "null"] {
      blank.store(:local, "album/swan/{x}", cloud.encode().replace(spot, `{"y":0,"x":` + x + "}"))
    }
  })

  expect read_album(tab) == one_crocodile(72, 1)
}
