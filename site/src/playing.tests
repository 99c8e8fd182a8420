// Ways for a page test to play the game.
import test_tabs { BrowserTab, TestColor, becomes_true, css, open_blank_tab, open_tab, wait }

pub fn canvas() -> Text { css("#sky") }

// Few frames make a long flight quick to test.
pub fn set_off() -> BrowserTab {
  tab = open_tab("/")
  tab.set_frame_rate(4)
  tab.click("Set off")
  tab
}

// A small window is quicker to paint.
pub fn open_small() -> BrowserTab {
  tab = open_blank_tab()
  tab.resize(390, 800)
  tab.visit("/")
  tab.set_frame_rate(4)
  tab
}

pub fn set_off_small() -> BrowserTab {
  tab = open_small()
  tab.click("Set off")
  tab
}

pub fn set_off_alone() -> BrowserTab {
  tab = open_small()
  tab.click("Trail")
  tab.click("Set off")
  tab
}

pub fn open_on_phone(width: Int, height: Int) -> BrowserTab {
  tab = open_blank_tab()
  tab.add_touch_screen()
  tab.resize(width, height)
  tab.visit("/")
  tab.set_frame_rate(4)
  tab
}

pub fn set_off_on_phone() -> BrowserTab {
  tab = open_on_phone(390, 800)
  tab.tap("Set off")
  tab
}

// Where a point of the world is on the canvas. `ahead` is from the cloud's middle.
fn on_canvas(tab: BrowserTab, ahead: F64, height: F64) -> (F64, F64) {
  box = tab.bounding_box(canvas())
  scale = min(box.width / 840.0, box.height / 790.0)
  (box.width * 0.32 + ahead * scale, box.height - (100.0 + height) * scale)
}

pub fn steer(tab: BrowserTab, height: F64) {
  (x, y) = on_canvas(tab, 0.0, height)
  tab.point_at(canvas(), x, y)
}

pub fn color_at(tab: BrowserTab, ahead: F64, height: F64) -> TestColor {
  (x, y) = on_canvas(tab, ahead, height)
  tab.color_at(canvas(), x, y)
}

pub fn is_cloud_at(tab: BrowserTab, ahead: F64, height: F64) -> Bool {
  color = color_at(tab, ahead, height)
  color.r > 225 and color.b > 225
}

// In a snapshot, the crocodile's tail reaches this spot, and the rabbit's doesn't.
pub fn has_long_tail(tab: BrowserTab, snapshot: Str) -> Bool {
  box = tab.bounding_box(css(snapshot))
  tab.color_at(css(snapshot), box.width * 0.17, box.height * 0.53).r > 180
}

pub fn is_puffing(tab: BrowserTab) -> Bool { tab.attribute("Puff up", "aria-pressed") == "true" }

// Flies the first leg as roughly as a beginner might: low over the hill, then puffed up through the
// tailwind and the headwind.
pub fn make_crocodile(tab: BrowserTab) {
  steer(tab, 210.0)
  wait(6500ms)
  puff_through(tab, 400.0)
  wait(4500ms)
  puff_through(tab, 310.0)
  wait(12s)
}

// At what height and for how long to puff up in the second tailwind, to arrive this much alike.
table last_puff(likeness: Int) -> (F64, Duration) {
  81   => (374.0, 250ms)
  83   => (390.0, 500ms)
  84   => (374.0, 500ms)
  else => (390.0, 1250ms)
}

// Follows the first leg's trail as far as the second tailwind. It can arrive 81, 83, 84 or 87%
// alike.
pub fn make_finer_crocodile(tab: BrowserTab, likeness: Int) {
  (height, time) = last_puff(likeness)
  steer(tab, 210.0)
  wait(6750ms)
  puff_through(tab, 400.0, time: 3250ms)
  steer(tab, 320.0)
  wait(2500ms)
  puff_through(tab, 320.0, time: 1750ms)
  wait(3750ms)
  puff_through(tab, 310.0, time: 2500ms)
  steer(tab, height)
  wait(500ms)
  puff_through(tab, height, time: time)
  wait(12s - time)
  expect tab.texts(css("figcaption"))[0] == "Your cloud {likeness}% crocodile"
}

fn puff_through(tab: BrowserTab, height: F64, time: Duration = 5s) {
  steer(tab, height)
  tab.pointer_down()
  wait(time)
  tab.pointer_up()
}

// Waits out a leg that has just begun, and returns as the picnic's card appears.
pub fn arrive(tab: BrowserTab) {
  wait(31s)
  expect not tab.is_visible(css(".picnic"))
  expect becomes_true(2s, () => tab.is_visible(css(".picnic")))
}

// Returns once the card's buttons are ready.
pub fn coast_to_picnic(tab: BrowserTab) {
  arrive(tab)
  wait(1s)
}

pub fn drift_on(tab: BrowserTab) {
  tab.click("Drift on")
  expect becomes_true(60s, () => tab.is_visible("Puff up"))
}

// Flies a day that has just begun, puffed up throughout, which runs up the ledger.
pub fn puff_to_last_picnic(tab: BrowserTab) {
  for picnic in 1..=5 {
    if picnic > 1 { drift_on(tab) }
    tab.key_down("space")
    coast_to_picnic(tab)
    tab.key_up("space")
  }
}

// Coasts from the first picnic to the last, and opens the flipbook.
pub fn finish_day(tab: BrowserTab) {
  for _ in 2..=5 {
    // The weather is worked out afresh for each cloud that arrives, so it isn't ready at once.
    tab.click("Drift on")
    expect tab.attribute("Drift on", "aria-busy") == "true"
    drift_on(tab)
    arrive(tab)

    // This comes too early to count, at the last picnic as at the others.
    tab.press("enter")
    wait(1s)
    expect tab.attribute(css(".picnic .primary"), "aria-busy") == "false"
  }

  tab.click("Open the flipbook")
}

// Opens the album for long enough to read its totals, and then each filled place with its stars.
pub fn read_album(tab: BrowserTab) -> List<Text> {
  tab.click("Album")
  var lines = tab.texts(css(".album hgroup p"))
  for i in 1..=12 {
    place = ".album .filled:nth-child({i})"
    if tab.count(css(place)) > 0 {
      words = tab.texts(css("{place} > :is(p, small)")).join(" ")
      lines.push("{words}, {tab.name_of(css("{place} .star-row"))}")
    }
  }

  tab.click("Close")
  lines
}

pub const empty_album: List<Text> = ["0 of 12 animals, 0 of 36 stars"]

// What `read_album` gives if the album has just Mina's crocodile, from the tests' first day.
pub fn one_crocodile(likeness: Int, stars: Int) -> List<Text> {
  [
    "1 of 12 animals, {stars} of 36 stars",
    "crocodile {likeness}% for Mina, Mar 1, 2027, {stars.with_noun("star", "stars")}",
  ]
}
