import test_tabs { BrowserTab, becomes_true, css, wait }
import ./playing { finish_day, has_long_tail, make_crocodile, set_off }

with test_tabs

fn caption(tab: BrowserTab) -> Text { tab.texts(css(".leaf figcaption")).join("") }

fn check_summary(tab: BrowserTab) {
  names = tab.texts(css(".contents li"))
  granted = tab.count(css(".stop.granted"))
  expect names[0] == "rabbit" and names.has("tortoise") and names.has("crocodile")
  expect granted == 1 and tab.count(css(".stop.missed")) == 4
  expect tab.is_visible(
    "You were {Set.of(names).size} different animals today, and granted 1 of 5 wishes."
  )
}

fn check_covers(tab: BrowserTab) {
  names = tab.texts(css(".contents li"))
  crocodile = names.find("crocodile") else panic("no crocodile")
  expect has_long_tail(tab, ".contents li:nth-child({crocodile + 1}) canvas")
  expect not has_long_tail(tab, ".contents li:first-child canvas")
}

// Five legs of 32 seconds have 320 glances, and there's one more at dawn.
fn check_pages(tab: BrowserTab) {
  tab.type("Page", "1")
  expect caption(tab) == "“A rabbit!” on the way to picnic 1"
    and not has_long_tail(tab, ".leaf canvas")
  tab.type("Page", "65")
  wait(2s)
  expect tab.texts(css("#folio")) == ["65 / 321"]
  expect caption(tab) == "“A crocodile!” at picnic 1" and has_long_tail(tab, ".leaf canvas")
  expect tab.texts(css(".contents [aria-current=true]")) == ["crocodile"]
  tab.click(css(".contents li:first-child button"))
  expect tab.value("Page") == "1"
}

fn check_flipping(tab: BrowserTab) {
  tab.type("Page", "315")
  tab.click("Flip")
  wait(1s)
  expect tab.value("Page") == "321" and caption(tab).ends_with("at picnic 5")
  tab.click("Flip")
  wait(130ms)
  expect tab.value("Page") == "3"

  // Dragging to the end in mid-flip mustn't run off the last page.
  tab.type("Page", "321")
  wait(1s)
  expect tab.value("Page") == "321" and tab.is_visible("Flip")
}

// This day has four chapters, which make two rows. A PNG gives its size at byte 16.
fn check_poster(tab: BrowserTab) {
  tab.click("Save a poster")
  expect becomes_true(5s, () => tab.downloads().size == 1)
  file = tab.downloads()[0]
  expect file.name == "my-cloud.png" and tab.count(css(".contents li")) == 4
  expect file.body.be32(16) == 1080 and file.body.be32(20) == 750

  // A download isn't taken for leaving the page.
  expect tab.browser_messages().is_empty()
}

fn check_second_thoughts(tab: BrowserTab) {
  names = tab.texts(css(".contents li"))
  tab.click("Start a new day")
  expect tab.count(css(".book")) == 1
  tab.click("Keep it")
  expect tab.texts(css(".contents li")) == names
}

// A day takes long to play, so this one test reads all of the book.
test "a day ends in a flipbook, and then a new day can start" {
  set_time_limit(6m)
  tab = set_off()
  make_crocodile(tab)
  tab.resize(390, 700)
  finish_day(tab)
  check_summary(tab)
  check_covers(tab)
  check_pages(tab)
  check_flipping(tab)
  check_poster(tab)
  check_second_thoughts(tab)

  tab.click("Start a new day")
  tab.click("Let it go")
  expect tab.is_focused("Set off")
  expect tab.is_visible("Set off") and tab.count(css(".stop.granted")) == 0
  expect tab.texts(css(".dashboard b")) == ["a crocodile", "a rabbit", "64"]
}
