import test_tabs { BrowserTab, TestColor, becomes_true, css, wait }
import ./playing {
  coast_to_picnic, desktop, finish_day, has_long_tail, make_crocodile, open_game, set_off, small,
}
import ./png { Picture, read_png }

with test_tabs

fn caption(tab: BrowserTab) -> Text { tab.texts(css(".leaf figcaption")).join("") }

fn check_summary(tab: BrowserTab) {
  names = tab.texts(css(".contents li"))
  granted = tab.count(css(".stop.granted"))
  expect names[0] == "rabbit" and names.has("tortoise") and names.has("crocodile")
  expect granted == 1 and tab.count(css(".stop.missed")) == 4
  expect tab.is_visible(
    "You were {Set.of(names).size} different animals today, and granted 1 of 5 wishes."
  )

  expect tab.is_visible("You earned 1 of 15 stars.")
}

fn check_covers(tab: BrowserTab) {
  names = tab.texts(css(".contents li"))
  crocodile = names.find("crocodile") else panic("no crocodile")
  expect has_long_tail(tab, ".contents li:nth-child({crocodile + 1}) canvas")
  expect not has_long_tail(tab, ".contents li:first-child canvas")
}

// Five legs of 32 seconds have 320 glances, and there's one more at dawn.
fn check_pages(tab: BrowserTab) {
  tab.type("Page", "1")
  expect caption(tab) == "“A rabbit!” on the way to picnic 1"
    and not has_long_tail(tab, ".leaf canvas")
  tab.type("Page", "65")
  wait(2s)
  expect tab.texts(css("#folio")) == ["65 / 321"]
  expect caption(tab) == "“A crocodile!” at picnic 1" and has_long_tail(tab, ".leaf canvas")
  expect tab.texts(css(".contents [aria-current=true]")) == ["crocodile"]
  tab.click(css(".contents li:first-child button"))
  expect tab.value("Page") == "1"
}

fn check_flipping(tab: BrowserTab) {
  tab.type("Page", "315")
  tab.click("Flip")
  wait(1s)
  expect tab.value("Page") == "321" and caption(tab).ends_with("at picnic 5")
  tab.click("Flip")
  wait(130ms)
  expect tab.value("Page") == "3"

  // Dragging to the end in mid-flip mustn't run off the last page.
  tab.type("Page", "321")
  wait(1s)
  expect tab.value("Page") == "321" and tab.is_visible("Flip")
}

// The top left corners of the four pictures, which are 320 by 240.
const places = [(40, 120), (380, 120), (720, 120), (40, 420)]

fn is_paper(color: TestColor) -> Bool { color == TestColor { r: 255, g: 250, b: 240, a: 255 } }

// For each picture, how many of a grid's 165 points differ from a chapter's cover in the contents.
fn differences(tab: BrowserTab, chapter: Int, sheet: Picture) -> List<Int> {
  cover = css(".contents li:nth-child({chapter + 1}) canvas")
  scale = tab.bounding_box(cover).width / 320.0
  var counts = List.filled(places.size, 0)
  for x in 20..320 by 20 {
    for y in 20..240 by 20 {
      on_cover = tab.color_at(cover, F64(x) * scale, F64(y) * scale)
      for i, (left, top) in places {
        on_sheet = sheet.color_at(left + x, top + y)
        if (on_cover.r - on_sheet.r).abs() + (on_cover.b - on_sheet.b).abs() > 30 { counts[i] += 1 }
      }
    }
  }

  counts
}

// The columns that have some ink in the 45 rows below a picture, counted from its left edge.
fn caption_ink(sheet: Picture, left: Int, top: Int) -> List<Int> {
  rows = List.filled_by(45, i => top + 240 + i)
  List.filled_by(320, x => x).filter(x => rows.any(y => not is_paper(sheet.color_at(left + x, y))))
}

fn check_layout(tab: BrowserTab, sheet: Picture) {
  // Below the heading there's nothing but the pictures and their captions.
  for y in 100..sheet.height {
    for x in 0..sheet.width {
      if is_paper(sheet.color_at(x, y)) { continue }
      expect places.any(((left, top)) => left <= x < left + 320 and top <= y < top + 285)
    }
  }

  for chapter, (left, top) in places {
    // Each picture has sky all along its edges, and is of its own chapter.
    for x in 0..320 {
      expect [0, 239].all(y => not is_paper(sheet.color_at(left + x, top + y)))
    }

    counts = differences(tab, chapter, sheet)
    for other, count in counts { expect (count < 12) == (other == chapter) }

    // Its caption is centered, and clear of it.
    ink = caption_ink(sheet, left, top)
    expect (ink[0] + ink[ink.size - 1] - 320).abs() < 10
    for x in ink { expect is_paper(sheet.color_at(left + x, top + 245)) }
  }
}

// This day has four chapters, which make two rows.
fn check_poster(tab: BrowserTab) {
  tab.click("Save a poster")
  expect becomes_true(5s, () => tab.downloads().size == 1)
  file = tab.downloads()[0]
  expect file.name == "my-cloud.png" and tab.count(css(".contents li")) == 4
  sheet = read_png(file.body)
  expect sheet.width == 1080 and sheet.height == 750
  check_layout(tab, sheet)

  // A download isn't taken for leaving the page.
  expect tab.browser_messages().is_empty()
}

fn check_second_thoughts(tab: BrowserTab) {
  names = tab.texts(css(".contents li"))
  tab.click("Start a new day")
  expect tab.count(css(".book")) == 1
  tab.click("Keep it")
  expect tab.texts(css(".contents li")) == names
}

// A day takes long to play, so this one test reads all of the book.
test "a day ends in a flipbook, and then a new day can start" {
  set_time_limit(6m)
  tab = set_off(desktop)
  make_crocodile(tab)
  tab.resize(390, 700)
  finish_day(tab)
  check_summary(tab)
  check_covers(tab)
  check_pages(tab)
  check_flipping(tab)
  check_poster(tab)
  check_second_thoughts(tab)

  tab.click("Start a new day")
  tab.click("Let it go")
  expect tab.is_focused("Set off")
  expect tab.is_visible("Set off") and tab.count(css(".stop.granted")) == 0
  expect tab.texts(css(".dashboard b")) == ["a crocodile", "a rabbit", "64"]
}

test "with reduced motion, an idle day's flipbook of one chapter waits to be flipped" {
  set_time_limit(6m)
  tab = open_game(small)
  tab.set_reduced_motion(true)
  tab.click("Set off")
  coast_to_picnic(tab)
  finish_day(tab)
  wait(3s)
  expect tab.texts(css("#folio")) == ["1 / 321"] and tab.texts(css(".thumb button")) == ["Flip"]
  expect tab.texts(css(".contents li")) == ["rabbit"]
  expect tab.is_visible("You were 1 animal today, and granted 0 of 5 wishes.")
}
