// Ways for a page test to play the game.
import test_tabs { BrowserTab, TestColor, becomes_true, css, in_row, open_blank_tab, wait }

pub fn canvas() -> Text { css("#sky") }

pub data Screen { width: Int, height: Int, has_touch: Bool = false }

pub const desktop = Screen { width: 1280, height: 800 }

// These are quicker to paint.
pub const small = Screen { width: 390, height: 800 }
pub const phone = Screen { ..small, has_touch: true }

// Few frames make a long flight quick to test.
const frame_rate = 4

// Opens the game at its first card. `before_load` can set up the browser or its storage.
pub fn open_game(screen: Screen, before_load: fn(BrowserTab) = leave_alone) -> BrowserTab {
  tab = open_blank_tab()
  if screen.has_touch { tab.add_touch_screen() }

  // A tab opens at the desktop's size. Resizing it anyway would give the page another day's
  // weather.
  if screen != desktop { tab.resize(screen.width, screen.height) }
  before_load(tab)
  tab.visit("/")
  tab.set_frame_rate(frame_rate)
  tab
}

pub fn leave_alone(_tab: BrowserTab) {}

// Opens the game, and begins the first leg.
pub fn set_off(screen: Screen, shows_trail: Bool = true) -> BrowserTab {
  tab = open_game(screen)
  if not shows_trail { tab.click("Trail") }
  if screen.has_touch { tab.tap("Set off") } else { tab.click("Set off") }
  tab
}

pub fn reload_game(tab: BrowserTab) {
  tab.reload()
  tab.set_frame_rate(frame_rate)
}

// Where a point of the world is on the canvas. `ahead` is from the cloud's middle.
fn on_canvas(tab: BrowserTab, ahead: F64, height: F64) -> (F64, F64) {
  box = tab.bounding_box(canvas())
  scale = min(box.width / 840.0, box.height / 790.0)
  (box.width * 0.32 + ahead * scale, box.height - (100.0 + height) * scale)
}

pub fn steer(tab: BrowserTab, height: F64) {
  (x, y) = on_canvas(tab, 0.0, height)
  tab.point_at(canvas(), x, y)
}

pub fn color_at(tab: BrowserTab, ahead: F64, height: F64) -> TestColor {
  (x, y) = on_canvas(tab, ahead, height)
  tab.color_at(canvas(), x, y)
}

pub fn is_cloud_at(tab: BrowserTab, ahead: F64, height: F64) -> Bool {
  color = color_at(tab, ahead, height)
  color.r > 225 and color.b > 225
}

// In a snapshot, the crocodile's tail reaches this spot, and the rabbit's doesn't.
pub fn has_long_tail(tab: BrowserTab, snapshot: Str) -> Bool {
  box = tab.bounding_box(css(snapshot))
  tab.color_at(css(snapshot), box.width * 0.17, box.height * 0.53).r > 180
}

pub fn is_puffing(tab: BrowserTab) -> Bool { tab.attribute("Puff up", "aria-pressed") == "true" }

// How far the cloud has come, by the first leg's gauge.
pub fn progress(tab: BrowserTab) -> Text? {
  tab.attribute(css(".route li:first-child .gauge span"), "style")
}

pub fn is_in_view(tab: BrowserTab, target: Str, width: Int, height: Int) -> Bool {
  tab.bounding_boxes(target).all(box => {
    0.0 <= box.x <= F64(width) - box.width and 0.0 <= box.y <= F64(height) - box.height
  })
}

// Flies the first leg as roughly as a beginner might: low over the hill, then puffed up through the
// tailwind and the headwind.
pub fn make_crocodile(tab: BrowserTab) {
  steer(tab, 210.0)
  wait(6500ms)
  puff_through(tab, 400.0)
  wait(4500ms)
  puff_through(tab, 310.0)
  wait(12s)
}

// At what height and for how long to puff up in the second tailwind, to arrive this much alike.
table last_puff(likeness: Int) -> (F64, Duration) {
  81   => (374.0, 250ms)
  83   => (390.0, 500ms)
  84   => (374.0, 500ms)
  else => (390.0, 1250ms)
}

// Follows the first leg's trail as far as the second tailwind. It can arrive 81, 83, 84 or 87%
// alike.
pub fn make_finer_crocodile(tab: BrowserTab, likeness: Int) {
  (height, time) = last_puff(likeness)
  steer(tab, 210.0)
  wait(6750ms)
  puff_through(tab, 400.0, time: 3250ms)
  steer(tab, 320.0)
  wait(2500ms)
  puff_through(tab, 320.0, time: 1750ms)
  wait(3750ms)
  puff_through(tab, 310.0, time: 2500ms)
  steer(tab, height)
  wait(500ms)
  puff_through(tab, height, time: time)
  wait(12s - time)
  expect tab.texts(css("figcaption"))[0] == "Your cloud {likeness}% crocodile"
}

fn puff_through(tab: BrowserTab, height: F64, time: Duration = 5s) {
  steer(tab, height)
  tab.pointer_down()
  wait(time)
  tab.pointer_up()
}

// Waits out a leg that has just begun, and returns as the picnic's card appears.
pub fn arrive(tab: BrowserTab) {
  wait(31s)
  expect not tab.is_visible(css(".picnic"))
  expect becomes_true(2s, () => tab.is_visible(css(".picnic")))
}

// Returns once the card's buttons are ready.
pub fn coast_to_picnic(tab: BrowserTab) {
  arrive(tab)
  wait(1s)
}

pub fn drift_on(tab: BrowserTab) {
  tab.click("Drift on")
  expect becomes_true(60s, () => tab.is_visible("Puff up"))
}

pub fn puff_to_picnic(tab: BrowserTab) {
  tab.key_down("space")
  coast_to_picnic(tab)
  tab.key_up("space")
}

// Flies a day that has just begun, puffed up throughout, which runs up the ledger.
pub fn puff_to_last_picnic(tab: BrowserTab) {
  for picnic in 1..=5 {
    if picnic > 1 { drift_on(tab) }
    puff_to_picnic(tab)
  }
}

// Coasts from the first picnic to the last, and opens the flipbook.
pub fn finish_day(tab: BrowserTab) {
  for _ in 2..=5 {
    drift_on(tab)
    coast_to_picnic(tab)
  }

  tab.click("Open the flipbook")
}

pub fn ask_for(tab: BrowserTab, animal: Str) {
  tab.click("Album")
  tab.click(in_row(animal, "Ask for this next"))
}

pub fn next_line(tab: BrowserTab) -> List<Text> { tab.texts(css(".next-wish p")) }

pub fn has_pick(tab: BrowserTab) -> Bool {
  expect tab.is_visible("Surprise me") != next_line(tab).is_empty()
  tab.is_visible("Surprise me")
}

// Opens the album for long enough to read its totals, and then each filled place with its stars.
pub fn read_album(tab: BrowserTab) -> List<Text> {
  tab.click("Album")
  var lines = tab.texts(css(".album hgroup p"))
  for i in 1..=12 {
    place = ".album .filled:nth-child({i})"
    if tab.count(css(place)) > 0 {
      words = tab.texts(css("{place} > :is(p, small)")).join(" ")
      lines.push("{words}, {tab.name_of(css("{place} .star-row"))}")
    }
  }

  tab.click("Close")
  lines
}

pub const empty_album: List<Text> = ["0 of 12 animals, 0 of 36 stars"]

// What `read_album` gives if the album has just Mina's crocodile, from the tests' first day.
pub fn one_crocodile(likeness: Int, stars: Int) -> List<Text> {
  [
    "1 of 12 animals, {stars} of 36 stars",
    "crocodile {likeness}% for Mina, Mar 1, 2027, {stars.with_noun("star", "stars")}",
  ]
}
